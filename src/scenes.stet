// What the Office is seen to do under each reading. The news and the chronicle both quote these, so
// they are in the past tense.
import ./vocabulary { Reading }

// Each line is a sentence of the memo, followed by its scene.
const scenes: [u8] = embed "scenes.txt"

pub fn scene(reading: Reading) -> Text {
  prefix = "{reading.sentence()} "
  for line in scenes.split('\n') {
    if line.strip_prefix(prefix) is some(rest) { return rest.utf8_lossy() }
  }

  panic("every reading has a line in scenes.txt")
}
