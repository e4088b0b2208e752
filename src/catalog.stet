// The list of named regions that `cut` is given.
import ./regions { Region }

pub const heading = "name,left,top,width,height"

const name_characters =
  ascii_set_where(c => c.is_letter() or c.is_digit() or c is '_' | '+' | '-' | '.')

fn is_name(text: Str) -> Bool {
  1 <= text.size <= 64 and text[0] != '.' and text.bytes.all(c => name_characters.has(c))
}

pub data Entry { name: Text, region: Region }

pub table Problem | message: LogLine {
  bad_heading     | "it must be name,left,top,width,height"
  bad_name        | "a name is 1 to 64 letters, digits, _, +, - and ., and can't begin with ."
  repeated_name   | "the name was used before"
  bad_region      | "a region is four whole numbers of at most 12 digits, and can't be empty"
}

// The heading is line 1.
pub data BadLine { number: Int, problem: Problem }

pub fn parse(bytes: [u8]) -> List<Entry> {
  // No region's file can replace another's, be hidden or be outside the folder.
  claim if succeeds {
    every at, entry in result {
      entry.name.size > 0
        and entry.name[0] != '.'
        and not entry.name.bytes.has('/')
        and every earlier in result[..at] { earlier.name != entry.name }
    }
  }

  text = bytes.utf8_lossy()
  lines = text.lines()  // This would pass over a byte-order mark.
  if not bytes.starts_with(heading) or lines[0] != heading {
    fail BadLine { number: 1, problem: :bad_heading }
  }

  var entries = List<Entry>(), names = Set<Text>()
  for index, line in lines[1..] {
    number = index + 2
    (name, numbers) = line.cut(',')
    if not is_name(name) { fail BadLine { number, problem: :bad_name } }
    if names.has(name) { fail BadLine { number, problem: :repeated_name } }
    region = Region.read(numbers else "") else fail BadLine { number, problem: :bad_region }
    names.add(name)
    entries.push(Entry { name, region })
  }

  entries
}
