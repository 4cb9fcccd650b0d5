// How often each student is mentioned.
import ./book { Book, Page }
import ./linking { Mention }
import ./roster { Id }

spec fn times_mentioned(pages: [Frozen<Page>], id: Id) -> Int {
  pages.sum(page => page.mentions.count(mention => mention.student() == id))
}

spec fn linked_count(pages: [Frozen<Page>]) -> Int {
  pages.sum(page => page.mentions.count(mention => mention.status is :linked(_)))
}

// A student who isn't mentioned has no entry.
pub fn counts(yearbook: Book) -> Map<Id, Int> {
  claim every id: Id {
    (result.get(id) else 0) == times_mentioned(yearbook.pages, id)
  }

  // The title bar takes each entry for a student who's mentioned.
  claim every _, count in result { count > 0 }

  // Each linked mention is counted once, and no other is counted at all.
  claim result.values().sum() == linked_count(yearbook.pages)

  var found = Map<Id, Int>()
  for page in yearbook.pages { count_mentions(edit found, page.mentions) }

  found
}

fn count_mentions(edit found: Map<Id, Int>, mentions: [Mention]) {
  claim every id: Id {
    (found.get(id) else 0)
      == ((old found).get(id) else 0) + mentions.count(mention => mention.student() == id)
  }

  claim if every _, count in old found { count > 0 } {
    every _, count in found { count > 0 }
  }

  claim found.values().sum()
    == (old found).values().sum() + mentions.count(mention => mention.status is :linked(_))

  for done, mention in mentions {
    invariant found.values().sum()
      == (old found).values().sum() + mentions[..done].count(each => each.status is :linked(_))

    if mention.student() is some(id) { found.get_or_insert(id, 0) += 1 }
  }
}

pub data Entry { student: Id, mentions: Int }

// Returns the students who have fewer mentions than the book's minimum, the rarest first.
pub fn too_rare(yearbook: Book) -> List<Entry> {
  // Nobody who's mentioned too rarely is left off, and nobody else is listed.
  claim every id, _ in yearbook.roster.students {
    times_mentioned(yearbook.pages, id) >= yearbook.minimum
      or any entry in result { entry.student == id }
  }

  claim every entry in result {
    yearbook.roster.students.has(entry.student)
      and entry.mentions == times_mentioned(yearbook.pages, entry.student)
      and entry.mentions < yearbook.minimum
  }

  // Nobody is listed twice, and the rarest come first.
  claim every i in 0..result.size {
    every j in 0..i {
      result[j].student != result[i].student and result[j].mentions <= result[i].mentions
    }
  }

  mentioned = counts(yearbook)
  var entries = List<Entry>()
  for id, _ in yearbook.roster.students {
    invariant every entry in entries { not _rest.has(entry.student) }
    invariant every i in 0..entries.size {
      every j in 0..i { entries[j].student != entries[i].student }
    }

    mentions = mentioned.get(id) else 0
    if mentions < yearbook.minimum { entries.push(Entry { student: id, mentions }) }
  }

  entries.sort_by(entry => (entry.mentions, yearbook.roster.student(entry.student).sort_key[..]))
  entries
}

// The numbers of the pages that mention each student, counted from 1.
pub fn pages_by_student(yearbook: Book) -> Map<Id, List<Int>> {
  var found = Map<Id, List<Int>>()
  for at, page in yearbook.pages {
    for mention in page.mentions {
      if mention.student() is some(id) { found.get_or_insert(id, []).push_unique(at + 1) }
    }
  }

  found
}
