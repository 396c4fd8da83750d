// Finds where the simple properties are in an XMP file, so that they can be changed without
// touching any other byte.
import codec
import html
import scan

pub data Span { start: Size, end: Size }

// A property of the picture itself whose value is plain text, written as an attribute or as an
// element. Those inside a structure, such as an editor's history, aren't the picture's.
pub data Property {
  namespace: Text,
  name: Text,
  value: Span,
  whole: Span,     // with the whitespace before it
  tag_name: Span,  // of the rdf:Description that holds it
}

// An xmlns attribute, with the whitespace before it.
pub data Declaration { prefix: Span, namespace: Text, whole: Span }

// A start tag, and where it ends.
pub data Host { level: Level, name: Span, end: Size }

pub data Packet {
  properties: List<Property> = [],
  declarations: List<Declaration> = [],  // apart from those inside a property
  other_namespaces: Set<Text> = Set(),   // those of the names that aren't in `properties`

  // Where a new property belongs: the first rdf:Description, or else rdf:RDF, or else any element.
  host: Host? = none,
}

pub data Malformed { offset: Size }

pub data Splice { span: Span, text: Text }

pub const rdf = "http://www.w3.org/1999/02/22-rdf-syntax-ns#"
const blank = ascii_set(" \t\r\n")
const markup = ascii_set("&<>\"")
const name_ends = ascii_set(" \t\r\n=/<>\"'")

// Where an element stands, from the outside in.
pub type Level = wrapper | rdf_root | description | property | nested

data Attribute { name: Span, value: Span, whole: Span }
data Element { name: Span, level: Level, start: Size, content_start: Size, outer_bindings: Size }

type Reader {
  scanner: scan.Scanner,
  open: List<Element> = [],
  // Each prefix in scope and its namespace, innermost last.
  bindings: List<(Text, Text)> = [("", ""), ("xml", "http://www.w3.org/XML/1998/namespace")],
  packet: Packet = Packet {},
}

pub fn Span.of(self, text: Str) -> Str { text[@start..@end] }

pub fn Span.followed_by(self, text: Str) -> Splice {
  Splice { span: Span { start: @end, end: @end }, text }
}

pub fn parse(text: Str) -> Packet {
  var reader = Reader { scanner: scan.new(text) }
  while not reader.scanner.is_at_end() { reader.read_markup() }
  if not reader.open.is_empty() { fail reader.malformed() }
  reader.packet
}

// The text that a property's value stands for.
pub fn unescape(value: Str) -> Text { html.unescape_attribute(value) }

pub fn escape(text: Str) -> Text { codec.escape_markup(text, markup) }

// The spans may be in any order, but mustn't overlap.
pub fn apply(text: Str, splices: [Splice]) -> Text {
  var output = "", done = 0
  for splice in splices.sorted_by(each => (each.span.start, each.span.end)) {
    output.add(text[done..splice.span.start])
    output.add(splice.text)
    done = splice.span.end
  }

  output + text[done..]
}

fn Reader.read_markup(edit self) {
  text_start = @scanner.offset()
  start = text_start + @scanner.eat_until('<').trim_end().size
  if @scanner.eat("<!--") {
    @skip_past("-->")
  } else if @scanner.eat("<![CDATA[") {
    @skip_past("]]>")
  } else if @scanner.eat("<?") {
    @skip_past("?>")
  } else if @scanner.eat("</") {
    @read_end_tag(text_start)
  } else if @scanner.eat("<") {
    @read_start_tag(start)
  }
}

fn Reader.read_start_tag(edit self, start: Size) {
  name = @read_name()
  attributes = @read_attributes()
  is_empty = @scanner.eat("/")
  @consume(">")

  outer_bindings = @bindings.size
  for attribute in attributes {
    if attribute.name.of(@scanner.text).strip_prefix("xmlns:") is some(prefix) {
      @bindings.push((prefix, attribute.value.of(@scanner.text)))
    } else if attribute.name.of(@scanner.text) == "xmlns" {
      @bindings.push(("", attribute.value.of(@scanner.text)))
    }
  }

  (namespace, local_name) = @resolve(name)
  level = level_inside(@open.last()?.level else :wrapper, namespace == rdf, local_name)
  if level is not :property or is_empty { @packet.other_namespaces.add(namespace) }

  for attribute in attributes { @note_attribute(attribute, name, level) }

  if level is :wrapper | :rdf_root | :description
      and (@packet.host is not some(outer) or Int(outer.level) < Int(level)) {
    @packet.host = Host { level, name, end: @scanner.offset() }
  }

  if is_empty {
    @bindings.truncate(outer_bindings)
  } else {
    @open.push(Element { name, level, start, content_start: @scanner.offset(), outer_bindings })
  }
}

table level_inside(parent: Level, is_rdf: Bool, name: Str) -> Level {
  :wrapper     | true | "RDF"         => :rdf_root
  :wrapper     | _    | _             => :wrapper
  :rdf_root    | true | "Description" => :description
  :description | _    | _             => :property
  _            | _    | _             => :nested
}

fn Reader.note_attribute(edit self, attribute: Attribute, tag_name: Span, level: Level) {
  Attribute { value, whole, .. } = attribute
  if attribute.name.of(@scanner.text).starts_with("xmlns:") {
    if level is :property | :nested { return }
    prefix = Span { ..attribute.name, start: attribute.name.start + "xmlns:".size }
    @packet.declarations.push(Declaration { prefix, namespace: value.of(@scanner.text), whole })
    return
  }

  (namespace, name) = @resolve(attribute.name)
  if level is :description {
    @packet.properties.push(Property { namespace, name, value, whole, tag_name })
  } else {
    @packet.other_namespaces.add(namespace)
  }
}

// `text_start` is where the text before this tag began.
fn Reader.read_end_tag(edit self, text_start: Size) {
  value = Span { start: text_start, end: @scanner.offset() - "</".size }
  end_name = @read_name()
  @scanner.skip_while(blank)
  @consume(">")
  element = @open.pop() else fail @malformed()
  if end_name.of(@scanner.text) != element.name.of(@scanner.text) { fail @malformed() }

  if element.level is :property and element.content_start == text_start {
    (namespace, name) = @resolve(element.name)
    description = @open.last() else panic("a property is inside a description")
    whole = Span { start: element.start, end: @scanner.offset() }
    @packet.properties.push(Property { namespace, name, value, whole, tag_name: description.name })
  } else if element.level is :property {
    @packet.other_namespaces.add(@resolve(element.name).0)
  }

  @bindings.truncate(element.outer_bindings)
}

fn Reader.read_attributes(edit self) -> List<Attribute> {
  var attributes = List<Attribute>()
  loop {
    start = @scanner.offset()
    @scanner.skip_while(blank)
    if @scanner.peek_byte() is some('/' | '>') { return attributes }
    if @scanner.offset() == start { fail @malformed() }  // Attributes need whitespace between them.

    name = @read_name()
    @scanner.skip_while(blank)
    @consume("=")
    @scanner.skip_while(blank)
    quote = if @scanner.peek_byte() == '\'' { "'" } else { "\"" }
    @consume(quote)
    value_start = @scanner.offset()
    @skip_past(quote)
    end = @scanner.offset()
    value = Span { start: value_start, end: end - quote.size }
    attributes.push(Attribute { name, value, whole: Span { start, end } })
  }
}

fn Reader.read_name(edit self) -> Span {
  start = @scanner.offset()
  name = @scanner.eat_until_one_of(name_ends)
  if name.is_empty() or name.starts_with("!") { fail @malformed() }  // XMP allows no DOCTYPE.
  Span { start, end: @scanner.offset() }
}

// Returns a name's namespace and its local part.
fn Reader.resolve(self, name: Span) -> (Text, Text) {
  (before, after) = name.of(@scanner.text).cut(':')
  prefix = if after is none { "" } else { before }
  binding = @bindings.last_where(each => each.0 == prefix) else fail @malformed()
  (binding.1, after else before)
}

fn Reader.skip_past(edit self, end: Str) {
  _ = @scanner.eat_until_text(end)
  @consume(end)
}

fn Reader.consume(edit self, next: Str) {
  if not @scanner.eat(next) { fail @malformed() }
}

fn Reader.malformed(self) -> Malformed { Malformed { offset: @scanner.offset() } }
