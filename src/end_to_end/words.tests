// How the command treats unknown sounds and stress marks.
import server/scenarios { CommandResult, run_command, write_file }
import ../helpers { demo_pronunciations }
import ../main {
  bedrijf_spoiled, bedrijf_trial, bedrijf_words, expect_refusal_to_keep_results, needs_mark,
  run_words, saved_results, usual, with_demo,
}

test "an unknown sound is refused, and the earlier results stay" with scenarios {
  words = demo_pronunciations.replace("ɣ l ɑ s", "g l ɑ s")
  message = "line 71: unknown sound \"g\" in \"glas\""
  with_demo(() => expect_refusal_to_keep_results(usual, "words.csv", words, message))
}

test "a list with no stress marks is refused, and the earlier results stay" with scenarios {
  words = demo_pronunciations.replace("ˈ", "")
  message = "line 2: \"kabel\" {needs_mark}"
  with_demo(() => expect_refusal_to_keep_results(usual, "words.csv", words, message))
}

test "assuming first stress gives what marking it would, and keeps other marks" with scenarios {
  with_demo(() => {
    marked = run_command(usual)
    before = saved_results()

    write_file("words.csv", demo_pronunciations.replace(",ˈ", ","))
    expect run_command("{usual} --assume-first-stress") == marked
    expect saved_results() == before
  })
}

test "a word with several vowels needs a mark, whether or not it's pictured" with scenarios {
  (words, fault) = each(
    (bedrijf_words.replace("ˈ", ""), "line 2: \"bedrijf\""),
    (Text("{bedrijf_words}\nkamer,k aː m ə r,80"), "line 6: \"kamer\""),
  )
  with_demo(() => {
    stderr = "heard: words.csv, {fault} {needs_mark}\n"
    expect run_words(words, bedrijf_trial) == CommandResult { exit_code: 1, stderr }
  })
}

test "a word with one vowel, or none, needs no mark" with scenarios {
  trials = "{bedrijf_trial}\n2,vijf,bedrijf,rhyme,pst,unrelated,muur,unrelated"
  with_demo(() => {
    stdout = "{bedrijf_spoiled}Trial 2, vijf: recognized at 180 ms\n"
    expect run_words("{bedrijf_words}\npst,p s t,1", trials)
      == CommandResult { exit_code: 0, stdout }
  })
}

test "assuming first stress misses the rhyme of a word that's stressed later" with scenarios {
  with_demo(() => {
    expect run_words(bedrijf_words.replace("ˈ", ""), bedrijf_trial, "--assume-first-stress")
      == CommandResult { exit_code: 0, stdout: "Trial 1, bedrijf: recognized at 180 ms\n" }
  })
}

test "marked and unmarked words rhyme in one list when first stress is assumed" with scenarios {
  words = "kabel,k aː b ə l,5\nsabel,s aː b ə l,2\n"
    + "konijn,k oː ˈn ɛi n,10\ntrein,t r ɛi n,40\nvis,v ɪ s,30\nmuur,m y r,10"
  trials = "1,kabel,sabel,rhyme,vis,unrelated,muur,unrelated\n"
    + "2,konijn,trein,unrelated,vis,unrelated,muur,unrelated"
  with_demo(() => {
    expect run_words(words, trials, "--assume-first-stress").stdout.lines() == [
      "Trial 1, kabel: recognized at 300 ms",
      "Trial 2, konijn: recognized at 290 ms",
      "  spoiled by trein: planned as unrelated, but its sounds make it rhyme",
    ]
  })
}

test "an unknown sound is what's reported of a word that also lacks a mark" with scenarios {
  option = each("", "--assume-first-stress")
  with_demo(() => {
    stderr = "heard: words.csv, line 6: unknown sound \"ʒ\" in \"garage\"\n"
    expect run_words("{bedrijf_words}\ngarage,ɣ aː r aː ʒ ə,9", bedrijf_trial, option)
      == CommandResult { exit_code: 1, stderr }
  })
}
