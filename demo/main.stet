// A program that uses the package. It has words that a person annotated, and needs those
// annotations on the pieces that a model reads.

import tokalign { Markup, OnCut, Rules, Span, align }

fn split(text: Str) -> List<Text> { text.words().map(word => copy word) }

fn quoted(tokens: [Text], span: Span) -> Text { tokens[span.start..span.end].join(" ") }

fn main() {
  words = split("Zoë does n't like Stoke on Trent 's colours")
  pieces = split("[CLS] zo ##e doesn ##' ##t like stoke on trent's color ##s [SEP]")
  alignment = align(words, pieces, Rules { target: Markup.word_piece() })

  Console.print("Groups")
  for group in alignment.groups {
    Console.print("  {quoted(words, group.source)} = {quoted(pieces, group.target)}")
  }

  Console.print("  unmatched: {alignment.unmatched_target.map(at => pieces[at]).join(" ")}")

  town = Span { start: 4, end: 7 }
  Console.print("The span {quoted(words, town)}")
  for on_cut in OnCut.all {
    outcome = match alignment.move_span(town, on_cut) {
      :exact(span) => "exactly {quoted(pieces, span)}"
      :altered(span) | :widened(span) | :narrowed(span) => "roughly {quoted(pieces, span)}"
      :vanished | :refused | :unmatched => "not moved"
    }

    Console.print("  {on_cut.name}: {outcome}")
  }

  Console.print("Parts of speech")
  moved = alignment.move_labels(split("PROPN AUX PART VERB PROPN ADP PROPN PART NOUN"))
  for at, label in moved.labels {
    outcome = match label {
      :exact(name) => name
      :altered(name) => "{name}, though the spelling differs"
      :conflict(names) => names.join(" or ")
      :unmatched | :continued => continue
    }

    Console.print("  {pieces[at]}: {outcome}")
  }

  Console.print("Entities")
  entities = alignment.move_tags(split("B-PER O O O B-LOC I-LOC I-LOC O O"), :widen)
  Console.print("  {entities.tags.join(" ")}")
  for misfit in entities.misfits { Console.print("  inexact: {quoted(words, misfit.from)}") }
}
