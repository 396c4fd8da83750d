// What a sidecar or an image says of its camera. Any part may be left out.
import ./xmp

pub data Naming { make: Text? = none, model: Text? = none, serial: Text? = none }

pub fn Naming.is_complete(self) -> Bool {
  @make is not none and @model is not none and @serial is not none
}

// Returns none if it says nothing.
pub fn Naming.name(self) -> Text? {
  name = @body() + (@serial.map(serial => " #{serial}") else "")
  if name.is_blank() { none } else { name.trim() }
}

// Many models already begin with their make.
pub fn Naming.body(self) -> Text {
  make = @make else return @model else ""
  model = @model else return make
  if model.starts_with(make) { model } else { "{make} {model}" }
}

// All that they say together, or none if two of them disagree.
pub fn combine(namings: [Naming]) -> Naming? {
  var whole = Naming {}
  for each in namings.sorted_by(each => each.make is none or each.model is none) {
    if differ(whole.serial, each.serial) { return none }
    whole.serial = whole.serial else each.serial

    // One name can be split into a make and a model in several ways.
    if whole.body() == each.body() { continue }
    if differ(whole.make, each.make) or differ(whole.model, each.model) { return none }
    whole.make = whole.make else each.make
    whole.model = whole.model else each.model
  }

  whole
}

fn differ(one: Text?, other: Text?) -> Bool { one is some(a) and other is some(b) and a != b }

// Whether it's what is left of a camera's name once any of its parts are dropped. A journal has the
// name alone, and not its parts.
pub fn Naming.is_part_of(self, camera: Str) -> Bool {
  (body, serial) = camera.cut_text(" #")
  if @serial is some(own) and serial != own { return @name() == camera }
  match (@make, @model) {
    (none, none) => true
    (some(make), none) => body.starts_with(make)
    (none, some(model)) => body == model or body.ends_with(" {model}")
    (some(_), some(_)) => body == @body()
  }
}

// Whether some or all of its parts make up a camera's name.
pub fn Naming.covers(self, camera: Str) -> Bool {
  // Earlier releases left XML's escapes in a name, and two spaces where its model was missing.
  respelled = xmp.unescape(camera).replace("  #", " #")
  for make in [@make, none] {
    for model in [@model, none] {
      for serial in [@serial, none] {
        name = Naming { make, model, serial }.name()
        if name == camera or name == respelled { return true }
      }
    }
  }

  false
}
