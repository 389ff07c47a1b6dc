
2195165863 3062 8 2 2601
