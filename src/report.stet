// A page that charts each trial's activations and looks, to see at a glance what the tables hold.
import markup
import ./lexicon { Lexicon }
import ./network { step_ms }
import ./prediction { Prediction }
import ./summary { Summary, TrialLines }

const opening: Html =
  "<!doctype html><html lang='en'><meta charset='utf-8'><title>Words competing while heard</title>"

pub const first_line = opening.text()
const style: Html = embed "report_style.html"

// The pictures' colors are Okabe and Ito's, which color-blind readers can tell apart.
const picture_colors: List<Text> = ["#000000", "#d55e00", "#0072b2", "#009e73"]
const rival_color = "#aaaaaa"

// The plotted area, within a chart of 480 by 290.
const left = 40.0
const top = 30.0
const width = 420.0
const height = 220.0

data Series { label: Text, color: Text, values: List<F64> }

// A vertical line that marks a moment.
data Mark { step: Int, dashes: Text }

fn x_of(step: Int, last_step: Int) -> Text {
  (left + width * F64(step) / F64(last_step)).to_fixed(1)
}

fn y_of(value: F64) -> Text { (top + height * (1.0 - value)).to_fixed(1) }

fn axes(last_step: Int) -> List<Html> {
  var parts = List<Html>()
  for quarter in 0..=4 {
    value = F64(quarter) / 4.0
    y = y_of(value)
    parts.push("<line x1='{left}' y1='{y}' x2='{left + width}' y2='{y}' stroke='#e4e4e4'/>")
    parts.push("<text x='{left - 6.0}' y='{y}' dy='4' text-anchor='end'>{value}</text>")
  }

  // The ticks are at multiples of 100 ms, with at most ten gaps between them.
  for step in 0..=last_step by 10 * last_step.ceil_div(100) {
    x = x_of(step, last_step)
    parts.push(
      "<text x='{x}' y='{top + height + 16.0}' text-anchor='middle'>{step * step_ms}</text>"
    )
  }

  parts.push(
    "<text x='{left + width / 2.0}' y='{top + height + 34.0}' text-anchor='middle'>ms from the word's start</text>"
  )
  parts
}

fn chart(title: Str, series: [Series], marks: [Mark], last_step: Int) -> Html {
  var parts = axes(last_step)
  for mark in marks {
    x = x_of(mark.step, last_step)
    parts.push(
      "<line x1='{x}' y1='{top}' x2='{x}' y2='{top + height}' stroke='#777777' stroke-dasharray='{mark.dashes}'/>"
    )
  }

  // The target comes first, and is drawn last so that it's on top.
  for line in reverse series {
    points =
      List.filled_by(line.values.size, step => "{x_of(step, last_step)},{y_of(line.values[step])}")
    parts.push(
      "<polyline points='{points.join(" ")}' stroke='{line.color}'><title>{line.label}</title></polyline>"
    )
  }

  "<svg viewBox='0 0 480 290' role='img' aria-label='{title}'><text x='{left}' y='16' class='title'>{title}</text>{parts}</svg>"
}

fn section(prediction: Prediction, lines: TrialLines, lexicon: Lexicon) -> Html {
  var activations = List<Series>(), looks = List<Series>()
  for at, role in prediction.trial.roles() {
    curve = prediction.pictured[at]
    label = "{lexicon.spelling(curve.word)} ({role})"
    color = picture_colors[at]
    activations.push(Series { label, color, values: curve.activations.map(level => F64(level)) })
    looks.push(Series { label, color, values: prediction.looks.map(shares => F64(shares[at])) })
  }

  for curve in prediction.rivals {
    label = "{lexicon.spelling(curve.word)} (unpictured)"
    activations.push(Series {
      label,
      color: rival_color,
      values: curve.activations.map(level => F64(level)),
    })
  }

  var marks: List<Mark> = [Mark { step: prediction.word_steps, dashes: "2 3" }]
  if prediction.outcome is :recognized(_, step) { marks.push(Mark { step, dashes: "8 4" }) }

  var legend = List<Html>(), details = List<Html>()
  for line in activations {
    legend.push(
      "<li><svg viewBox='0 0 20 10'><line x1='0' y1='5' x2='20' y2='5' stroke='{line.color}'/></svg>{line.label}</li>"
    )
  }

  for detail in lines.details {
    details.push(
      if detail.is_warning {
        "<p class='spoiled'>{detail.text}</p>"
      } else {
        "<p>{detail.text}</p>"
      }
    )
  }

  last_step = prediction.looks.size - 1
  """
    <section><h2>{lines.headline}</h2>{details}<ul>{legend}</ul>
    {chart("Activation", activations, marks, last_step)}
    {chart("Share of looks", looks, marks, last_step)}
    </section>

    """
}

pub fn page(predictions: [Prediction], summary: Summary, lexicon: Lexicon) -> Text {
  var sections = List<Html>()
  for at, prediction in predictions {
    sections.push(section(prediction, summary.trials[at], lexicon))
  }

  if summary.tally is some(line) { sections.push("<p>{line}</p>") }
  html: Html = """
    {opening}
    {style}<h1>Words competing while heard</h1>
    <p>A dotted line marks the end of the spoken word, and a dashed line marks recognition.</p>
    {sections}</html>

    """
  html.text()
}
