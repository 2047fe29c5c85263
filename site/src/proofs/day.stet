// The lemmas behind day.stet's claims. None of this runs.
part of day

proof fn spelling_keeps_the_letters(courses: [Course]) {
  claim courses.flat_map(spelled).map(bite => u8(bite.letter))
    == courses.flat_map(course => course.word.bytes)

  if courses.size > 0 { spelling_keeps_the_letters(courses[..courses.size - 1]) }
}
