// Counts and trends, under today's arrangement or an earlier one.
import server/scenarios { day, wait }
import ../main { with_server }
import ./helpers/reports { counts, main_tag, stories_under }
import ./helpers/requests { archive, decide, publish, refusal, thank }
import ./helpers/times { noon_on }

with scenarios

test "a story and its thanks count once under a broad tag, however many paths lead there" {
  with_server(() => {
    publish("s1", ["Spock", "Mr. Spock", "Vulcans", "Star Trek"])
    publish("s2", ["Mr. Spock"])
    thank("s1", "ann")
    decide("merge", "Mr. Spock", "Spock")
    decide("nest", "Spock", "Vulcans")
    decide("nest", "Mr. Spock", "Starfleet")
    decide("nest", "Vulcans", "Star Trek")
    decide("nest", "Starfleet", "Star Trek")
    for tag in ["Spock", "Mr. Spock", "Vulcans", "Starfleet", "Star Trek"] {
      expect stories_under(tag) == 2 and counts(tag).int_at("thanks") == 1
    }

    expect main_tag("Mr. Spock") == "Spock"
  })
}

test "today's stories are counted under an earlier arrangement, by its number or its date" {
  with_server(() => {
    decide("merge", "a", "b")
    wait(day)
    decide("separate", "a", "b")
    publish("s1", ["a"])
    under = ["0", "1", "2", "2027-02-28", "2027-03-01", "2027-03-02", "9999-12-31"]
    replies = under.map(wanted => counts("b", "arrangement={wanted}"))
    expect replies.map(reply => reply.int_at("stories")) == [0, 1, 0, 0, 1, 0, 0]
    expect counts("a", "arrangement=2027-03-01").body
      == `{"tag":"a","main_tag":"b","arrangement":1,"stories":1,"thanks":0}`

    expect refusal(counts("b", "arrangement=3")) == "404 unknown_arrangement"
    for wanted in ["-1", "soon", "2027-02-30"] {
      expect counts("b", "arrangement={wanted}").status() == 400
    }
  })
}

test "a trend counts every day under one arrangement" {
  with_server(() => {
    publish("s1", ["a"], noon_on("2027-02-27"))
    publish("s2", ["a", "b"], noon_on("2027-02-28"))
    thank("s1", "ann")
    decide("merge", "a", "b")
    days = [
      `{"date":"2027-02-27","stories":1,"thanks":0}`,
      `{"date":"2027-02-28","stories":1,"thanks":0}`,
      `{"date":"2027-03-01","stories":0,"thanks":1}`,
    ]

    expect archive().get("/trend?tag=b&from=2027-02-27").json_at("days") == "[{days.join(",")}]"

    unmerged = archive().get("/trend?tag=b&arrangement=0")
    expect unmerged.text_at("days.0.date") == "2027-02-23" and unmerged.int_at("days.size") == 7
    expect (unmerged.int_at("days.4.stories"), unmerged.int_at("days.5.stories")) == (0, 1)
  })
}

test "a trend needs a period that runs forward, for at most a century" {
  with_server(() => {
    publish("s1", ["a"])
    expect refusal(archive().get("/trend?tag=a&from=2027-03-02")) == "400 bad_period"
    expect refusal(archive().get("/trend?tag=a&from=2000-01-01&to=2100-01-01")) == "400 bad_period"
    expect archive().get("/trend?tag=a&to=0000-01-01").status() == 400
    expect archive().get("/trend?tag=a&to=9999-12-31").int_at("days.size") == 7
  })
}
