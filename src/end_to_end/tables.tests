// How the command reads its tables: their separators, empty rows and ditto marks.
import server/scenarios { CommandResult, run_command, write_file }
import ../helpers {
  Piece, demo_features, demo_frequencies, demo_lexicon, demo_pronunciations, demo_spares,
  demo_trials, separator_texts, text_of, trials_header,
}
import ../lexicon { Lexicon, read_frequencies }
import ../main {
  bedrijf_spoiled, bedrijf_trial, bedrijf_words, demo_rows, demo_run, demo_trial,
  expect_refusal_to_keep_results, run_trials, run_words, saved_results, usual, with_demo,
  with_spares,
}
import ../sounds { Inventory }
import ../spares { read_spares }
import ../trials { read_trials }

const ditto_fault = "this quote looks like a ditto mark, and would swallow the rows below it, "
  + "so write the cell out or leave it empty"

// Adds a column called note, with a ditto mark in the rows that begin with one of `starts`.
fn with_dittos(text: Str, starts: [Str]) -> Text {
  rows = text.lines()[1..].map(row => {
    "{row},{if starts.any(start => row.starts_with(start)) { "\"" } else { "" }}\n"
  })

  "{text.lines()[0]},note\n{rows.join("")}"
}

fn with_semicolons(text: Str) -> Text { text.replace(",", ";").replace(".", ",") }

const sourced_spares =
  "word;Bron (auteur, jaar, pagina)\n" + "zon;Snodgrass, 1980, p. 12\nhuis;Snodgrass, 1980, p. 13\n"

const annotated_trials = "{trials_header.replace(",", ";")};Duur, ms\n"
  + "1;kabel;kamer;onset;sabel;rhyme;vis;unrelated;\n"
  + "2;hamster;ham;onset;fiets;unrelated;leeuw;unrelated;\"eerst 400, nu 420\nlater 440\"\n"
  + "3;klok;sok;rhyme;muur;unrelated;vaas;unrelated;\",\"\n"
  + "4;konijn;koning;onset;trein;unrelated;appel;unrelated;\"\"\"kort\"\"\nof lang\"\n"
  + "5;boom;boot;onset;bed;unrelated;jas;unrelated;\n"
  + "6;hart;harp;onset;deur;unrelated;fiets;unrelated;\n"

// These can be in a cell that has no quotes.
type Mark = Piece where it is not :quote | :line_break
type Marks = List<Mark> where it.size <= 12

// Rewrites one of the demo's tables with another separator, and with a column of one's own. Its
// cells all have the same marks as its heading, which is what most misleads a guess.
fn with_own_column(text: Str, separator: Str, marks: [Mark], is_first: Bool) -> Text {
  own = "x{text_of(marks).replace(separator.first_bytes(1), "")}x"
  lines = text.lines().map(line => {
    cells = line.replace(",", separator).replace(".", if separator == ";" { "," } else { "." })
    if is_first { "{own}{separator}{cells}\n" } else { "{cells}{separator}{own}\n" }
  })

  lines.join("")
}

test "a line of spaces and tabs is skipped in each of the five tables" with scenarios {
  words = "word,sounds,frequency\n{bedrijf_words}\n"
  with_demo(() => {
    write_file("sounds.csv", "{demo_features} ")
    write_file("words.csv", words.replace("\nsok", "\n \t\nsok"))
    write_file("counts.csv", "  \n{words}")
    write_file("trials.csv", "{trials_header}\n{bedrijf_trial}\n   \n")
    expect run_command(usual) == CommandResult { exit_code: 0, stdout: bedrijf_spoiled }

    write_file("spares.csv", "word\n\t \nsok\n")
    advice = "  not mended: no spare can replace vijf\nMended 0 of 1 spoiled trials\n"
    expect run_command(with_spares)
      == CommandResult { exit_code: 0, stdout: "{bedrijf_spoiled}{advice}" }
  })
}

test "a line of spaces counts for the line numbers in messages" with scenarios {
  trials = "{bedrijf_trial}\n  \n2,sok,kous,unrelated,vijf,unrelated,muur,unrelated"
  with_demo(() => {
    stderr = "heard: trials.csv, line 4: \"kous\" isn't in the pronunciation list\n"
    expect run_words(bedrijf_words, trials) == CommandResult { exit_code: 1, stderr }
  })
}

test "rows of empty cells are skipped, wherever they stand and however long they are"
    with scenarios {
  trials = demo_trials.replace("\n3,", "\n,,\n3,")
  with_demo(() => {
    plain = run_command(with_spares)
    before = saved_results()

    write_file("sounds.csv", ",,,,,,,,\n{demo_features}")
    write_file("words.csv", ";\n\n;\n{demo_pronunciations.replace(",", ";")}")
    write_file("counts.csv", " , \n{demo_frequencies}")
    write_file("trials.csv", ",,,,,,,\n{trials},,,,,,,,,,,\n")
    write_file("spares.csv", ";;\n{demo_spares},\n")
    expect run_command(with_spares) == plain and saved_results() == before
  })
}

test "rows of empty cells count for the line numbers in messages" with scenarios {
  trials = ",,,,,,,\n{trials_header}\n,,\n1,kabel,kamer,onset,sabel,rhyme,vis,unrelated\n"
    + ",,,,,,,,,,\n2,giraf,ham,onset,fiets,unrelated,leeuw,unrelated\n"
  with_demo(() => {
    write_file("trials.csv", trials)
    stderr = "heard: trials.csv, line 6: \"giraf\" isn't in the pronunciation list\n"
    expect run_command(usual) == CommandResult { exit_code: 1, stderr }
  })
}

test "ditto marks are refused in each table, and the earlier results stay" with scenarios {
  (name, text, line) = each(
    ("words.csv", with_dittos(demo_pronunciations, ["hart,", "hard,"]), 23),
    ("trials.csv", with_dittos(demo_trials, ["3,", "4,"]), 4),
    ("sounds.csv", with_dittos(demo_features, ["p,", "b,"]), 2),
    ("counts.csv", with_dittos(demo_frequencies, ["hart,", "hard,"]), 23),
    ("spares.csv", with_dittos("word\nzon\nhuis\n", ["zon", "huis"]), 2),
  )
  message = "line {line}: {ditto_fault}"
  with_demo(() => expect_refusal_to_keep_results(with_spares, name, text, message))
}

test "ditto marks are refused in the middle of a row, between tabs" with scenarios {
  trials = demo_trials
    .replace("trial,", "trial,note,")
    .replace("\n1,", "\n1,,")
    .replace("\n2,", "\n2,checked,")
    .replace("\n3,", "\n3,\",")
    .replace("\n4,", "\n4,\",")
    .replace("\n5,", "\n5,,")
    .replace("\n6,", "\n6,,")
  with_demo(() => {
    write_file("trials.csv", trials.replace(",", "\t"))
    stderr = "heard: trials.csv, line 4: {ditto_fault}\n"
    expect run_command(usual) == CommandResult { exit_code: 1, stderr }
  })
}

test "other separators in a table don't get it refused" with scenarios {
  spares = sourced_spares.replace(";", each(";", "\t"))
  trials = each(Text(demo_trials), demo_trials.replace(",", ",\t"), Text(annotated_trials))
  with_demo(() => {
    write_file("spares.csv", spares)
    write_file("trials.csv", trials)
    expect run_command(with_spares) == demo_run(has_spares: true)
  })
}

test "each table is read the same, whatever other separators a column of one's own holds" (
  marks: Marks,
  is_first: Bool,
) {
  separator = each(separator_texts + [Text(",\t")])
  lexicon = demo_lexicon()
  sounds = Inventory.read(with_own_column(demo_features, separator, marks, is_first)).sounds
  expect sounds.map(sound => sound.symbol) == lexicon.inventory.sounds.map(sound => sound.symbol)

  frequencies = read_frequencies(with_own_column(demo_frequencies, separator, marks, is_first))
  expect frequencies == read_frequencies(demo_frequencies)

  words = with_own_column(demo_pronunciations, separator, marks, is_first)
  expect Lexicon.read(words, lexicon.inventory, frequencies).words == lexicon.words
  expect read_trials(with_own_column(demo_trials, separator, marks, is_first), lexicon)
    == read_trials(demo_trials, lexicon)

  // A comma and a tab would both give these spares their one column, which leaves it to the guess.
  if separator == ",\t" and is_first { return }
  expect read_spares(with_own_column(demo_spares, separator, marks, is_first), lexicon)
    == read_spares(demo_spares, lexicon)
}

test "tables from different programs can be used together" with scenarios {
  words = demo_pronunciations
    .replace(",", "|")
    .replace("\n", "|\r\n")
    .replace("sounds|", "sounds|note")
    .replace("|\r\nkamer", "|\"as in \"\"de kabel\"\",\nnot the verb\"\r\nkamer")
    .replace("|\r\nhard", "|\"; see hard\"\r\nhard")
  counts = with_semicolons(demo_frequencies).replace("kabel;9", "kabel;1234,5")
  with_demo(() => {
    write_file("words.csv", words)
    write_file("counts.csv", "\u{feff}{counts}")
    expect run_trials(demo_rows([1, 6]))
      == [Text("Trial 1, kabel: recognized at 390 ms"), demo_trial(6).headline]
        + demo_trial(6).warnings
  })
}

test "between semicolons, a frequency with a point is refused" with scenarios {
  counts = with_semicolons(demo_frequencies).replace("kamer;280", "kamer;1.500")
  message = "line 3: the frequency of \"kamer\" has to be 0 or more, written as 1234,5"
  with_demo(() => expect_refusal_to_keep_results(usual, "counts.csv", counts, message))
}
