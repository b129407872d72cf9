// The list of clouds and shaded areas, as text for the terminal and as a page with the close-ups.
import markup
import ./changes { Counts }
import ./overlay { Paint }
import ./pins { Warp }
import ./revision { Revision }
import ./rect { Rect }
import ./shading

pub const page_name = "index.html"
pub const overlay_name = "overlay.png"

// A close-up shows this many arcs' width of the drawing around its cloud.
const context_arcs = 4

const style: Html = embed "style.html"

pub table Kind | title: Str {
  cloud        | "Cloud"
  shading      | "Shading"
}

pub data Entry { kind: Kind, number: Int, bounds: Rect, close_up: Rect, counts: Counts }

pub fn entries(found: Revision) -> List<Entry> {
  claim result.size == found.layout.clouds.size, every i, entry in result { entry.number == i + 1 }

  // Every change is in a box on the list, and in its close-up.
  claim every x: Int, y: Int {
    if found.comparison.has_change(x, y) {
      any entry in result { entry.bounds.holds(x, y) and entry.close_up.holds(x, y) }
    }
  }

  // A rectangular cloud's cells are just its box on the list.
  claim if found.layout.is_boxed {
    every i in 0..result.size, x: Int, y: Int {
      arc = found.layout.arc
      result[i].bounds.holds(x, y) == found.layout.clouds[i].has(x.floor_div(arc), y.floor_div(arc))
    }
  }

  List.filled_by(found.layout.clouds.size, index => {
    cloud = found.layout.clouds[index]
    bounds = found.layout.bounds_of(cloud)
    close_up = bounds.grown(context_arcs * found.layout.arc)
    Entry { kind: :cloud, number: index + 1, bounds, close_up, counts: cloud.counts }
  })
}

// An area's box already has a square's width of the drawing around its shading.
pub fn shading_entries(found: Revision) -> List<Entry> {
  // Every difference that shading may hide is in a box on the list, and in its close-up.
  claim every x: Int, y: Int {
    if shading.may_be_hidden(found.comparison, x, y) {
      any entry in result { entry.bounds.holds(x, y) and entry.close_up.holds(x, y) }
    }
  }

  List.filled_by(found.shaded_areas.size, index => {
    area = found.shaded_areas[index]
    Entry {
      kind: :shading,
      number: index + 1,
      bounds: area.bounds,
      close_up: area.bounds,
      counts: area.counts,
    }
  })
}

pub fn close_up_name(kind: Kind, number: Int) -> Text { "{kind.name}-{number.zero_pad(3)}.png" }

// Whether a report could have a file with just this name.
pub fn is_own_name(name: Str) -> Bool {
  if name == page_name or name == overlay_name { return true }
  (_, some(ending)) = name.cut('-') else return false
  number = ending.trim_suffix(".png").parse_digits(10) else return false
  number > 0 and Kind.all.any(kind => name == close_up_name(kind, number))
}

pub fn plain_text(found: Revision) -> Text {
  list = entries(found).map(entry => "{entry.number}. {describe_entry(entry)}")
  (summary(found) + list + shading_entries(found).map(describe_entry)).join("\n") + "\n"
}

pub fn page(found: Revision, title: Str) -> Html {
  paragraphs = summary(found).map(paragraph)
  legend = Paint.all.filter(paint => paint != :paper).map(swatch)
  items = entries(found).map(entry => list_item(entry, found.canvas))
  """
    <!doctype html>
    <html lang="en">
    <meta charset="utf-8">
    <title>{title}</title>
    {style}
    <h1>{title}</h1>
    {paragraphs}
    <p><a href="{overlay_name}">The whole overlay</a></p>
    <p class="legend">{legend}</p>
    <ol>{items}</ol>{shading_list(found)}
    </html>

    """
}

// It has no numbers, which would be taken for those of the clouds on the overlay.
fn shading_list(found: Revision) -> Html {
  items = shading_entries(found).map(entry => list_item(entry, found.canvas))
  if items.is_empty() { "" } else { "\n<ul>{items}</ul>" }
}

fn paragraph(text: Text) -> Html { "<p>{text}</p>" }

fn swatch(paint: Paint) -> Html {
  color = "rgb({paint.color.red}, {paint.color.green}, {paint.color.blue})"
  """
    <span><svg viewBox="0 0 1 1"><rect width="1" height="1" fill="{color}"/></svg> {paint.meaning}</span>
    """
}

// The small map beside each close-up shows where it is on the sheet.
fn list_item(entry: Entry, canvas: Rect) -> Html {
  name = close_up_name(entry.kind, entry.number)
  box = entry.bounds
  """

    <li>
      <p>{describe_entry(entry)}</p>
      <svg class="map" viewBox="0 0 {canvas.width} {canvas.height}">
        <rect x="{box.left}" y="{box.top}" width="{box.width}" height="{box.height}"/>
      </svg>
      <a href="{name}"><img src="{name}" alt="{entry.kind.title} {entry.number}" loading="lazy"></a>
    </li>
    """
}

fn summary(found: Revision) -> List<Text> {
  noun = if found.layout.is_boxed { "rectangular cloud" } else { "cloud" }
  count = found.layout.clouds.size

  // Scripts read this line, and `with_noun` would put commas in the count.
  cloud_count = if count == 1 { "1 {noun}" } else { "{count} {noun}s" }
  var lines = describe_placement(found)
  lines.push("{cloud_count}: {describe_counts(found.totals)}.")
  if found.ignored != Counts {} {
    counts = describe_counts(found.ignored)
    lines.push("Ignored within the tolerance: {counts}. A smaller -t may show a change.")
  }

  if found.is_poor_match {
    lines.push("Over a tenth of the ink changed. Try --fit, --pin or a larger --max-shift.")
  }

  lines
}

fn describe_entry(entry: Entry) -> Text {
  box = entry.bounds
  place = "{box.width}x{box.height} at {box.left},{box.top}"
  match entry.kind {
    :cloud => "{place}: {describe_counts(entry.counts)}"
    :shading => "Shading {place} may hide a change: {describe_counts(entry.counts)}"
  }
}

fn describe_placement(found: Revision) -> List<Text> {
  (old_sheet, new_sheet) = (found.comparison.before.bounds, found.comparison.after.bounds)
  warp = found.warp else return [describe_alignment(found), describe_start("new", new_sheet)]
  options = warp.pins.map(pin => "--pin {pin}").join(" ")
  [
    describe_warp(warp),
    "To repeat this: {options} -t {found.comparison.tolerance}",
    if warp.redraws_old {
      describe_start("new", new_sheet)
    } else {
      describe_start("old", old_sheet)
    },
  ]
}

fn describe_start(age: Str, sheet: Rect) -> Text {
  "The {age} sheet starts at {sheet.left},{sheet.top} on the overlay."
}

fn describe_warp(warp: Warp) -> Text {
  age = if warp.redraws_old { "old" } else { "new" }
  turn = warp.forward.turn()
  degrees = turn.abs().to_fixed(2)
  way = if turn > 0.0 or degrees is "0.00" | "180.00" { "clockwise" } else { "counterclockwise" }
  (across, down) = warp.forward.scales()
  scales = "{(100.0 * across).to_fixed(2)}% across and {(100.0 * down).to_fixed(2)}% down"
  "The {age} sheet was turned {degrees} degrees {way}, and scaled to {scales}."
}

fn describe_alignment(found: Revision) -> Text {
  (old_sheet, new_sheet) = (found.comparison.before.bounds, found.comparison.after.bounds)
  right = old_sheet.left - new_sheet.left
  down = old_sheet.top - new_sheet.top
  if right == 0 and down == 0 { return "The old sheet wasn't moved." }

  across = if right < 0 { "{-right} px left" } else { "{right} px right" }
  along = if down < 0 { "{-down} px up" } else { "{down} px down" }
  "The old sheet was moved {across} and {along}."
}

fn describe_counts(counts: Counts) -> Text {
  "{counts.added} px added, {counts.removed} px removed"
}
