fn packet(description: Str) -> Text {
  `<?xpacket begin=""?><x:xmpmeta xmlns:x="adobe:ns:meta/"><rdf:RDF xmlns:rdf="`
    + rdf
    + `">`
    + description
    + "</rdf:RDF></x:xmpmeta>"
}

fn properties(description: Str) -> List<Text> {
  text = packet(description)
  parse(text).properties.map(each => "{each.namespace} {each.name}={each.value.of(text)}")
}

const both_forms =
  `<rdf:Description xmlns:a="A" a:One = 'x > "y"'> <a:Two>é</a:Two ></rdf:Description>`

test "finds attributes and elements" {
  expect properties(both_forms) == [`A One=x > "y"`, "A Two=é"]
}

test "a name goes by its namespace and not by its prefix" {
  expect properties(
    `<rdf:Description xmlns:a="A" a:One="1"/><rdf:Description a:Two="2" xmlns:a="B">`
      + `<Three xmlns="C">3</Three><a:Four>4</a:Four></rdf:Description>`
  ) == ["A One=1", "B Two=2", "C Three=3", "B Four=4"]
}

test "comments and the insides of structures aren't the picture's properties" {
  inside = each(
    `<!-- <a:One>1</a:One> -->`,
    `<a:Note><![CDATA[<a:One>1</a:One>]]></a:Note>`,
    `<a:Title><rdf:Alt><rdf:li xml:lang="x-default">1</rdf:li></rdf:Alt></a:Title>`,
    `<a:Pantry><rdf:Description a:One="1"><a:Two>2</a:Two></rdf:Description></a:Pantry>`,
  )
  expect properties(`<rdf:Description xmlns:a="A">` + inside + "</rdf:Description>").is_empty()
}

test "broken XML is refused" {
  text = each(
    "<a>",
    "</a>",
    "<a></b>",
    "<a b=1/>",
    `<a b="1/>`,
    `<a b="1"c="2"/>`,
    `<a unbound:b="1"/>`,
    "<!-- a",
    "<!DOCTYPE a><a/>",
    "<",
  )
  expect parse(text) fails Malformed { .. }
}

test "splices change only their spans" {
  text = packet(both_forms)
  [one, two] = parse(text).properties else panic("there are two")
  splices = [Splice { span: two.whole, text: "" }, Splice { span: one.value, text: "z" }]
  expect apply(text, splices)
    == packet(`<rdf:Description xmlns:a="A" a:One = 'z'></rdf:Description>`)
}

test "damaged text never panics" (position: u16, new_byte: u8?) {
  var bytes = packet(both_forms).into_bytes()
  index = Int(position) % bytes.size
  if new_byte is some(byte) { bytes[index] = byte } else { bytes.truncate(index) }
  text = bytes.utf8_lossy()
  found = parse(text) catch _ { return }
  _ = apply(text, found.properties.map(each => Splice { span: each.whole, text: "" }))
}
