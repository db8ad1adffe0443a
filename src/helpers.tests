// What several modules' tests share.
import ./catalog { Catalog }
import ./exercise_file
import ./number { Number }

// Reads and counts an exercise, with no search for repeats.
pub fn catalog_of(file: Str) -> Catalog { Catalog.new(exercise_file.read(file)) }

// What a formula with no blanks comes to, as an exercise's answer.
pub fn answer_of(formula: Str) -> Number? {
  exercise_file.read("wording: x\nanswer: {formula}").version([])?.answer
}
