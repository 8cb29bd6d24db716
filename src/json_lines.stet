// Reads records from text that has one JSON object on each line.
import json
import unicode
import ./names { is_direction_mark }
import ./records { Record, Role, RoleId }
import ./register { Register }

pub data BadLine { number: Int, reason: Text }

BadLine is Shown {
  fn text(self) -> Text { "line {@number}: {@reason}" }
}

// Blank lines are skipped. Any other line has to be right, down to the names of its fields, since a
// misspelled `until` would otherwise make a consent last forever.
pub fn read_register(text: Str) -> Register {
  // Every role whose sessions are said to carry over is a real one.
  claim if succeeds {
    every id: RoleId {
      every role: Role {
        if result.has_version(id, role) {
          every other in role.sessions_from {
            result.charities.get(other.charity) is some(charity) and charity.roles.has(other.role)
          }
        }
      }
    }
  }

  var filled = Register.new(), named = List<NamedRole>()
  for index, line in text.lines() {
    invariant every id: RoleId {
      every role: Role {
        if filled.has_version(id, role) {
          every other in role.sessions_from { named.any(it => it.id == other) }
        }
      }
    }

    if line.is_blank() { continue }
    record = read_record(line) catch e { fail BadLine { number: index + 1, reason: explain(e) } }

    filled.add(record) catch problem { fail BadLine { number: index + 1, reason: "{problem}" } }
    if record is :role(role) {
      named.append(role.sessions_from.map(id => NamedRole { id, line_number: index + 1 }))
    }
  }

  // This waits for the end of the file, since two roles may accept each other's sessions.
  if named.first_where(it => not filled.knows_role(it.id)) is some(unknown) {
    reason = "sessions_from: '{unknown.id.charity}' has no role '{unknown.id.role}'"
    fail BadLine { number: unknown.line_number, reason }
  }

  filled
}

// A source is read as if its direction marks weren't there. No name may have one, so only a line
// that's refused as it stands has to be searched for them.
fn read_record(line: Str) -> Record {
  json.decode_strict<Record>(line) catch e {
    if e.path != "source" { fail e }
    var fields = json.parse(line).tree()
    source = fields.at("source").as_text() else fail e
    _ = fields.put("source", :text(unicode.split_where(source, is_direction_mark).join("")))
    json.decode_strict<Record>(fields.json())
  }
}

// A role that a line has in its `sessions_from`.
type NamedRole { id: RoleId, line_number: Int }

// Some errors name a line themselves. That's always 1, as each line is decoded alone.
fn explain(e: json.Error) -> Text {
  reason = "{e.reason}"
  if reason.strip_prefix("line 1: ") is some(rest) { return rest }
  if e.path.is_empty() { reason } else { "{e.path}: {reason}" }
}
