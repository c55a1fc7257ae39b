// How the tree, the answers and the phrases are found, other than by their keys.
part of state

pub data NodeIndexes { parent: store.Index<Text> }

pub NodeIndexes is store.Indexes<Text, Node> {
  fn add_keys(edit self, _code: Text, node: Node) {
    if not node.place.is_empty() { @parent.add(tree.code_at(tree.parent_of(node.place))) }
  }
}

pub data AnswerIndexes { with_duties: store.Index<Text> }  // by phrase

pub AnswerIndexes is store.Indexes<Text, Answer> {
  fn add_keys(edit self, _id: Text, answer: Answer) {
    if answer.has_duties() { @with_duties.add(answer.phrase) }
  }
}

// The parts of a key in the index of words, as `Family.key` makes it.
pub type LanguageName = Text
pub type FamilyTitle = Text  // the id of a split title for its parts, or "" for titles
pub type Word = Text

// The index of words has every waiting phrase under this as well. No real word is empty.
pub const any_word = ""

pub data PhraseIndexes {
  wording: store.Index<(Text, Text, Text)>,  // its language, its wording and any duties
  settled: store.Index<(Text, Text, Text)>,  // the family and own wording of what can be evidence
  word: store.Index<(LanguageName, FamilyTitle, Word)>,  // each word of a waiting phrase
  queue: store.Index<(Text, Int)>,  // tasks under each branch, those with the most answers first
  backlog: store.Index<Text>,  // adds up the unresolved answers at exactly each branch
  quorum: store.Index<Int>,  // the quorum of each phrase that has no code
  disputed: store.Index<Text>,  // the branch where a phrase is disputed now
  parted: store.Index<Text>,  // each branch where it ever was, which adds up their answers
}

pub PhraseIndexes is store.Indexes<Text, Phrase> {
  fn add_keys(edit self, _id: Text, phrase: Phrase) {
    claim every key: (Text, Text, Text) {
      @wording.has(key)
        == ((old @wording).has(key)
          or (key.0 == phrase.language.name
            and key.1 == phrase.wording
            and key.2 == phrase.duties()))
    }

    claim every key: (Text, Text, Text) {
      @settled.has(key)
        == ((old @settled).has(key)
          or (phrase.status() is :coded(_)
            and not phrase.is_split
            and key == phrase.family().key(phrase.own_wording())))
    }

    claim every key: (Text, Text, Text) {
      if @word.has(key) { (old @word).has(key) or phrase.status() is :waiting(_) }
    }

    claim every key: Int {
      @quorum.has(key)
        == ((old @quorum).has(key)
          or (phrase.status() is not :coded(_) and key == phrase.round.quorum))
    }

    @wording.add_unique((phrase.language.name, phrase.wording, phrase.duties()))
    status = phrase.status()
    if status is :coded(_) {
      if not phrase.is_split {
        @settled.add_unique(phrase.family().key(phrase.own_wording()))
      }

      if phrase.leaving() > 0 { @backlog.add_amount(tree.root, phrase.leaving()) }
    } else {
      @quorum.add(phrase.round.quorum)
      @backlog.add_amount(tree.code_at(status.place()), phrase.answers + phrase.leaving())
      if phrase.answers > 0 {
        @queue.add((tree.root, -phrase.answers))
        for branch in status.place() { @queue.add((branch, -phrase.answers)) }
      }
    }

    if status is :waiting(_) {
      titles = Family { language: phrase.language }
      @word.add(titles.key(any_word))
      for word in phrase.wording.words() { @word.add(titles.key(word)) }
      for word in phrase.duties().words() { @word.add(phrase.family().key(word)) }
    }

    if status is :disputed(branch) { @disputed.add(tree.code_at(branch)) }
    for branch in phrase.parted_at { @parted.add_amount(branch, phrase.answers) }
  }
}

pub data DutiesIndexes { ranking: store.Index<(Text, Int)> }

// A row is how many of a title's answers have one wording of duties, whether or not it's split.
pub DutiesIndexes is store.Indexes<(Text, Text), Size> {
  fn add_keys(edit self, title_and_wording: (Text, Text), answers: Size) {
    @ranking.add((title_and_wording.0, -answers))
  }
}
