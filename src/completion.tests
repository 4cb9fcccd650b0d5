import ./samples { school }

// Returns what would be replaced, and the students' numbers.
fn offered(text: Str) -> Text {
  found = Directory(school()).complete(text, text.size) else return ""
  "{text[found.span.start..]}: {found.students.map(id => Int(id))}"
}

expect offered("said Ma") == "Ma: [1]"
expect offered("one\nand Ki") == "Ki: [4, 5, 6]"
expect offered("Alex ") == "Alex : [4, 5]"
expect offered("Dana K") == "Dana K: [6]"

// Either given name finds a student, and so does any word of a surname.
expect offered("Bob") == "Bob: [2]" and offered("Robert D") == "Robert D: [2]"
expect offered("by de la C") == "de la C: [3]" and offered("Ana Cr") == "Ana Cr: [3]"
expect offered("zoe obr") == "zoe obr: [7]" and offered("Kow") == "Kow: [7]"

// Only the words of the name are replaced.
expect offered("a Li") == "Li: [8]" and offered("Maya, Ch") == "Ch: [1]"
expect offered("") == "" and offered("Maya.") == "" and offered("Xy") == ""
expect Directory(school()).complete("Maya", 2) is none

expect Directory(school()).search("").map(id => Int(id)) == [1, 3, 2, 8, 4, 5, 6, 7]
