// Decides when two spellings are one name.
import unicode

// Capitals and spacing don't count.
pub fn grant_key(name: Str) -> Text { unicode.name_key(unicode.words(name).join(" ")) }

// Payroll's "Okafor, Amara" is also a proposal's "Amara Okafor".
pub fn person_key(name: Str) -> Text {
  (family, some(given)) = name.cut(',') else return grant_key(name)
  grant_key("{given} {family}")
}
