import ./helpers { demo_lexicon, id_of, trials_header }
import ./sheet { Refusal }

const good_row = "a,kabel,kamer,onset,sabel,Rhyme,vis,unrelated"

test "a trial has a target and three pictures with roles" {
  lexicon = demo_lexicon()
  trial = read_trials("{trials_header}\n{good_row}", lexicon)[0]
  expect trial.pictured() == ["kabel", "kamer", "sabel", "vis"].map(word => id_of(lexicon, word))
  expect trial.others.map(picture => picture.planned) == [:onset, :rhyme, :unrelated]
}

test "a faulty trial is refused with its line" {
  row = each(
    good_row,
    ",kabel,kamer,onset,sabel,rhyme,vis,unrelated",
    "b,cable,kamer,onset,sabel,rhyme,vis,unrelated",
    "b,kabel,kamer,onset,sabel,rhyme,,unrelated",
    "b,kabel,kamer,cohort,sabel,rhyme,vis,unrelated",
    "b,kabel,kamer,onset,kamer,rhyme,vis,unrelated",
    "b,kabel,kamer,onset,sabel,rhyme,kabel,unrelated",
    "b,kabel,kamer,onset,sabel,rhyme",
  )
  expect read_trials("{trials_header}\n{good_row}\n{row}", demo_lexicon()) fails Refusal {
    line: some(3),
    ..,
  }
}

test "no two of the four pictures may be the same" {
  later = each(1..4)
  var words: List<Text> = ["kabel", "kamer", "sabel", "vis"]
  words[later] = words[each(0..later)]
  row = "a,{words[0]},{words[1]},onset,{words[2]},rhyme,{words[3]},unrelated"
  expect read_trials("{trials_header}\n{row}", demo_lexicon()) fails Refusal {
    line: some(2),
    message: "the four pictures have to differ",
  }
}
