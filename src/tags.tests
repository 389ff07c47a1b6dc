// Returns tags that have this one, even if it would be refused.
pub fn holding(name: Str) -> Tags {
  var tags = Tags.new()
  tags.names.insert(1, name)
  tags
}
