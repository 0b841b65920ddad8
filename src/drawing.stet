// What the diagrams share: a page of titled panels, a key, and a color for each cable.
import markup

// A drawing whose top left corner is at the origin.
pub data Panel { width: Int, height: Int, shapes: List<Html> }

pub const ink = "#1d2733"
pub const muted = "#5b6675"
pub const faulty_red = "#b3261e"

// These are pale, so that dark labels can be read on them, and none is near the red of a fault.
const cable_colors: List<Text> = [
  "#b9dcf7", "#fbe3a1", "#bfe6c4", "#dccdf3", "#aee6e2", "#e3e9a8", "#c8cff9", "#e8d6c0",
]

// `cable` is an index into the wiring's list. Colors repeat, so a cable is always named too.
pub fn cable_color(cable: Size) -> Text { cable_colors[cable % cable_colors.size] }

const margin = 24
const gap = 32
const usual_width = 1100

// A generous estimate, since the font is the viewer's choice.
pub fn text_width(text: Str, font_size: Int) -> Int { text.size * font_size * 2 / 3 }

pub fn caption(x: Int, y: Int, text: Str) -> Html {
  "<text x='{x}' y='{y}' font-size='12' fill='{muted}'>{text}</text>\n"
}

pub fn centered(
  x: Int,
  y: Int,
  text: Str,
  font_size: Int,
  color: Str,
  is_bold: Bool = false,
) -> Html {
  weight = if is_bold { "bold" } else { "normal" }
  "<text x='{x}' y='{y}' text-anchor='middle' font-size='{font_size}' font-weight='{weight}' fill='{color}'>{text}</text>\n"
}

fn moved(x: Int, y: Int, shapes: [Html]) -> Html {
  "<g transform='translate({x} {y})'>\n{shapes}</g>\n"
}

// Puts a heading and a line of detail above a panel.
pub fn titled(title: Str, detail: Str, body: Panel) -> Panel {
  heading: Html = "<text y='16' font-size='17' font-weight='bold' fill='{ink}'>{title}</text>\n"
  Panel {
    width: max(body.width, max(text_width(title, 19), text_width(detail, 11))),
    height: body.height + 44,
    shapes: [heading, caption(0, 34, detail), moved(0, 44, body.shapes)],
  }
}

// An SVG file, with the panels in rows from left to right, and the lines of a key below them.
pub fn page(title: Str, panels: [Panel], key: [Str]) -> Text {
  var shapes = List<Html>(), x = margin, y = margin, right = 0, bottom = margin
  for panel in panels {
    if x > margin and x + panel.width > usual_width {
      x = margin
      y = bottom + gap
    }

    shapes.push(moved(x, y, panel.shapes))
    right = max(right, x + panel.width)
    bottom = max(bottom, y + panel.height)
    x += panel.width + gap
  }

  bottom += gap / 2
  for line in key {
    bottom += 18
    shapes.push(caption(margin, bottom, line))
    right = max(right, margin + text_width(line, 10))
  }

  width = right + margin
  height = bottom + margin
  svg: Html = """
    <svg xmlns='http://www.w3.org/2000/svg' width='{width}' height='{height}' viewBox='0 0 {width} {height}' font-family='Helvetica, Arial, sans-serif'>
    <title>{title}</title>
    <rect width='{width}' height='{height}' fill='white'/>
    {shapes}</svg>

    """
  svg.xml()
}

const digits = ascii_set("0123456789")

// Whether a file begins with the two lines that `page` writes for this title, at any size.
pub fn is_page(start: [u8], title: Str) -> Bool {
  // Each # stands for a size. If `page` changes, diagrams that were saved before still have to
  // count.
  pattern = """
    <svg xmlns='http://www.w3.org/2000/svg' width='#' height='#' viewBox='0 0 # #' font-family='Helvetica, Arial, sans-serif'>
    <title>{title}</title>

    """
  var at = 0
  for wanted in pattern.bytes {
    if wanted == '#' {
      end = start.skip(at, digits)
      if end == at { return false }
      at = end
    } else {
      if start.get(at) != wanted { return false }
      at += 1
    }
  }

  true
}
