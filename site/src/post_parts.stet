// The parts of a post that look the same to hires, authors and coordinators.
import ./prose

pub view DepartmentBadge(name: Str) {
  <span class="badge hue-{hue_for(name)}">{name}</span>
}

// A department's color comes from its name, so it's the same on every screen.
fn hue_for(name: Str) -> Int {
  var hash = 0
  for byte in name.bytes { hash = (hash * 31 + Int(byte)) % 349 }
  hash % 6 + 1
}

pub view Prose(text: Str) {
  <div class="prose">
    for i, block in prose.blocks(text) key i {
      match block {
        :heading(heading) => <h2>{heading}</h2>
        :paragraph(line) => <p><Line text={line}/></p>
        :bullets(items) => <ul>
          for j, item in items key j { <li><Line text={item}/></li> }
        </ul>
      }
    }
  </div>
}

view Line(text: Str) {
  for i, span in prose.spans(text) key i {
    match span {
      :words(words) => "{words}"
      :address(address) => <a href={safe_href(address)} target="_blank" rel="noreferrer">
        {address}
      </a>
    }
  }
}
