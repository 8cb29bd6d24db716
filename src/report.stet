// Puts the library's answers into words, for the command.
import ./records { CheckKind }
import ./register { Trail }

table check_noun(kind: CheckKind) -> Str {
  :reference  => "reference"
  :background => "background check"
}

pub fn trail_text(trail: Trail) -> Text {
  var text = ""
  for link in reverse trail.copies {
    text.add("{link.id}: a copy of {link.copy_of}, borrowed by {link.charity} on {link.on}\n")
  }

  issued = trail.original
  text.add("{issued.id}: {issued.volunteer}'s {check_noun(issued.kind)}, ")
  text.add("issued by {issued.issuer} on {issued.on}\n")
  text
}
