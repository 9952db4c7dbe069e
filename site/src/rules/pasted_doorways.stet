// Reads a pasted list of doorways, such as "Hall, north; D @ east 2".
import unicode
import ./account { Account }
import ./place { Place, read_place }
import ./refusal { refuse, refuse_mark, refuse_mark_as_name }

// `name` is that of the space which it leads to.
pub data Doorway { name: Text, place: Place? = none }

// A name that's known may have a comma, a semicolon or an @ in it.
pub type DoorwayReader { known_keys: Set<Text> }

pub fn DoorwayReader.new(known_names: [Text]) -> DoorwayReader {
  DoorwayReader { known_keys: Set.of(known_names.map(name => unicode.name_key(name))) }
}

pub fn DoorwayReader.read(self, list: Str, entered: Account) -> List<Doorway> {
  items = @split(list)
  if items.is_empty() { refuse_mark(list) }
  items.map(text => {
    refuse_mark_as_name(text, entered)
    doorway = @doorway(text)
    refuse_mark_as_name(doorway.name, entered)
    doorway
  })
}

// Splits a list at its commas and semicolons, but not at those inside a name that's known.
fn DoorwayReader.split(self, list: Str) -> List<Text> {
  ends = List.filled_by(list.size, at => at).filter(at => list[at] is ',' | ';') + [list.size]
  var items = List<Text>(), start = 0
  while start < list.size {
    ahead = ends.filter(at => at >= start)
    end = ahead.last_where(at => @is_one_known_doorway(list[start..at])) else ahead[0]
    if not unicode.trim(list[start..end]).is_empty() { items.push(list[start..end]) }
    start = end + 1
  }

  items
}

fn DoorwayReader.is_one_known_doorway(self, text: Str) -> Bool {
  parts = @parts(text)
  parts.is_known and not (parts.place is some(place) and (place.has(',') or place.has(';')))
}

fn DoorwayReader.doorway(self, text: Str) -> Doorway {
  parts = @parts(text)
  written = parts.place else return Doorway { name: parts.name }
  is_name = not unicode.trim(parts.name).is_empty() and (parts.is_known or not parts.name.has('@'))
  if is_name and read_place(written) is some(place) { return Doorway { name: parts.name, place } }

  refuse("“{unicode.trim(text)}” isn’t a doorway with a place, such as D @ east 2.")
}

data Parts { name: Str, place: Str? = none, is_known: Bool }

// A doorway's place is what follows its last @, unless the whole of it is a name that's known.
fn DoorwayReader.parts(self, text: Str) -> Parts {
  if @knows(text) { return Parts { name: text, is_known: true } }
  (name, some(place)) = text.cut_last('@') else return Parts { name: text, is_known: false }
  Parts { name, place, is_known: @knows(name) }
}

fn DoorwayReader.knows(self, name: Str) -> Bool { @known_keys.has(unicode.name_key(name)) }
