// For step 5: the brackets that an unknown word keeps, though its stem leaves them out.
part of fields

const brackets: [(Char, Char); 3] = [('(', ')'), ('[', ']'), ('{', '}')]

// Widens an unknown word to take in the outer brackets whose partners are inside it. So in
// "(friend(s))", the stem "friend(s" becomes "friend(s)".
fn Field.with_brackets(self, stem: Span) -> Span {
  claim result.start <= stem.start and stem.end <= result.end

  start = run_start(@roles, stem.start, role => role == :decoration)
  var end = stem.end
  while @roles.get(end) == :decoration { end += 1 }

  var word = stem
  for (opener, closer) in brackets {
    var unclosed = List<Int>()
    for at in start..end {
      if @chars[at] == opener { unclosed.push(at) }
      if @chars[at] != closer { continue }
      partner = unclosed.pop() else continue
      if stem.has(at) { word.start = min(word.start, partner) }
      if stem.has(partner) { word.end = max(word.end, at + 1) }
    }
  }

  // A blank entry for "take(2)" could never be filled in, since it would be a variant of "take".
  if word_lists.has_variant(@text(word)) { word.end = stem.end }
  word
}
