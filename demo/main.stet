// A campfire's particles, kept by kind so that each kind could be drawn in one call. Each frame
// prints the array, with a ^ under every particle that has to be uploaded.
import sectioned { Costs, Mirror, SectionedArray }

type Kind = ember | flame | smoke
data Particle { label: Char, height: Int = 0 }

// A particle's key is its label, and its category is the number of its Kind.
type Fire = SectionedArray<Char, Int, Particle>

// Starting an upload costs as much as sending three particles.
const upload_costs = Costs { per_copy: 3, per_value: 1 }

fn spawn(edit fire: Fire, kind: Kind, labels: Str) {
  for label in labels.chars { fire.insert(label, Int(kind), Particle { label }) }
}

fn end_frame(title: Str, edit fire: Fire, edit gpu_buffer: Mirror<Particle>) {
  changes = fire.sync(edit gpu_buffer, upload_costs)

  var kinds = "", labels = "", uploads = ""
  for kind in Kind.all {
    particles = fire.section(Int(kind))
    kinds.add("|{kind.name}".pad_end(2 * particles.size))
    for particle in particles { labels.add(" {particle.label}") }
  }

  for range in changes.ranges {
    uploads = uploads.pad_end(2 * range.start + 1) + "^".repeat(2 * range.size() - 1)
  }

  ranges = changes.ranges.map(range => "{range.start}..{range.end}").join(", ")
  Console.print("{title}: copy {ranges}\n{kinds}|\n{labels}\n{uploads}\n")
}

fn main() {
  var fire = Fire.new(), gpu_buffer = Mirror<Particle>.new()
  spawn(edit fire, :ember, "abcdefgh")
  spawn(edit fire, :flame, "ijklmnop")
  spawn(edit fire, :smoke, "qrstuvwx")
  end_frame("The fire is lit", edit fire, edit gpu_buffer)

  spawn(edit fire, :ember, "Y")
  end_frame("Ember Y appears", edit fire, edit gpu_buffer)

  fire.recategorize('f', Int(Kind.flame))
  end_frame("Ember f catches fire", edit fire, edit gpu_buffer)

  fire.remove('k')
  end_frame("Flame k goes out", edit fire, edit gpu_buffer)

  for edit particle in fire.edit_section(Int(Kind.smoke)) { particle.height += 1 }
  end_frame("The smoke rises", edit fire, edit gpu_buffer)

  Console.print("The buffer matches the array: {gpu_buffer.values() == fire.values()}")
}
