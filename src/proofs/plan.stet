part of plan

spec fn words_used(fields: Map<Field, List<Natural>>, field: Field) -> Int {
  if fields.get(field) is some(numbers) { 1 + numbers.size } else { 0 }
}

// `fields` has what the first `done` words say.
spec fn are_fields_of(fields: Map<Field, List<Natural>>, words: [Str], done: Int) -> Bool {
  words_used(fields, :start)
        + words_used(fields, :spacing)
        + words_used(fields, :block)
        + words_used(fields, :count)
      == done
    and every field: Field {
      if fields.get(field) is some(numbers) {
        every axis, number in numbers { number == listing.listed(words, field.name, axis) }
      } else {
        listing.place_of(words, field.name) >= done
      }
    }
}

proof fn without_underscores(word: [u8]) {
  decreases word.size
  claim word.replace("_", "") == word.filter(c => c != '_')

  if word.find_bytes("_") is some(at) {
    without_underscores(word[at + 1..])
    prove word == word[..at] + ['_'] + word[at + 1..]
    prove word[..at].filter(c => c != '_') == word[..at]
  }
}
