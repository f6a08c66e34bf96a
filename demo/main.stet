// Splits one notice for a chat service that takes HTML, and then for a small display.

import parts { Message, Options, Style }

const bold = Style { open: "<b>", close: "</b>" }

fn notice(emphasis: [Style]) -> Message {
  var message = Message {}
  message.add("Gale warning for the north pier.\n\n")
  message.add("All boats stay in until noon. The ferry will not sail today.", emphasis)
  message.add(" Call ")
  message.add_unbreakable("555 0100")
  message.add(" or see ")
  message.add_unbreakable("https://harbor.example/notices/gale")
  message
}

// The display's font is proportional.
fn pixels(c: Char) -> u32 {
  match c {
    ' ' | 'i' | 'l' | '.' | ':' | '1' => 2
    'm' | 'w' | 'M' | 'W' => 6
    else => 4
  }
}

fn show(message: Message, options: Options) {
  for part in parts.split(message, options) {
    Console.print(part.text.replace("\n", " "))
    for span in part.cut_spans {
      Console.print("    had to cut {message.text[span.start..span.end]}")
    }
  }
}

fn main() {
  Console.print("Chat, 60 characters:")
  show(notice([bold]), Options { limit: 60, numbering: `{text} (part {part} of {total})` })

  Console.print("\nDisplay, 128 pixels:")
  show(notice([]), Options { limit: 128, cost: pixels, numbering: `{part}/{total} {text}` })
}
