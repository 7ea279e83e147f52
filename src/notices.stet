// The lines that a scholar is sent without asking.
import ./alignment { align, Row }
import ./costs { match_cost }
import ./names { Name }
import ./notes { format_note }
import ./phrases { Phrase }
import ./tracking { Match }

pub fn found(name: Name, phrase: Phrase, manuscript: Name, passage: Match) -> Text {
  proved require match_cost(phrase, passage.notes) <= phrase.tolerance

  aligned = align(phrase, passage.notes)
  var text =
    "MATCH {name} {manuscript} {span(passage)} cost={aligned.cost} rows={aligned.rows.size}\n"
  var number = passage.start
  for row in aligned.rows {
    var sung = ". ."
    if row.note() is some(note) {
      number += 1
      sung = "{number} {format_note(note)}"
    }

    expected = row.step().map(step => step.format()) else "."
    text.add("  {sung} {expected} {kind(row)} {row.cost(phrase.prices)}\n")
  }

  text
}

pub fn withdrawn(name: Name, manuscript: Name, passage: Match) -> Text {
  "WITHDRAW {name} {manuscript} {span(passage)}\n"
}

pub fn dropped(name: Name) -> Text { "DROPPED {name}\n" }

fn span(passage: Match) -> Text { "{passage.start + 1}-{passage.end()}" }

fn kind(row: Row) -> Str {
  match row {
    :same(_, _, :fits) => "same"
    :same(_, _, :shorter) => "shorter"
    :same(_, _, :longer) => "longer"
    :altered(_, _, :fits) => "altered"
    :altered(_, _, :shorter) => "altered+shorter"
    :altered(_, _, :longer) => "altered+longer"
    :ornament(_) => "ornament"
    :missing(_) => "missing"
  }
}
