// A program that uses the package. A playlist is edited and re-sorted, and a copy of it that stands
// for the rows on a screen follows along, one step at a time.
import reorder

const titles: List<Text> = ["Tide", "Aurora", "Drift", "Ember", "Static", "Harbor"]

fn title(id: u64) -> Str { titles[id] }

fn main() {
  old_ids: List<u64> = [0, 1, 2, 4, 3]
  new_ids: List<u64> = [1, 2, 3, 5, 0]

  // An app makes this once, for its longest list, and uses it for every change.
  var workspace = List.filled(reorder.workspace_size(100), u32(0))

  var screen = old_ids.map(id => copy title(id))
  Console.print("{"at first".pad_end(24)}{screen.join(", ")}")

  reorder.each_step(old_ids, new_ids, edit workspace, step => {
    action = match step {
      :remove(_, at) => "remove {screen.remove(at)} at {at}"
      :move(id, from, to) => {
        screen.insert(to, screen.remove(from))
        "move {title(id)} from {from} to {to}"
      }
      :insert(id, at) => {
        screen.insert(at, title(id))
        "insert {title(id)} at {at}"
      }
    }

    Console.print("{action.pad_end(24)}{screen.join(", ")}")
  })
}
