# Notes

## Open questions about the spec
- **Is a mere tendency "evidence" that can conflict?** Most given names in -а are women's, but
  Мустафа Иванов is a man. We let the rules' author choose. A rule is sure unless it's marked
  `usually`, and a `usually` rule gives way to a sure one, with the answer marked as guessed. Sure
  rules that disagree are a conflict, however many are on each side.
- **What if there's no evidence at all, and the forms would differ?** The spec only speaks of a
  conflict. We flag that too, with a reason of its own, and assume no gender.
- **What if a person supplies the form of one part, and another part is in doubt?** The whole name
  comes back unchanged and flagged, since a name that's half declined is wrong in any sentence. A
  form of the whole name always wins.

## Rules that must always hold
1. If I've said how my name is written in a case, it's written that way.
2. If I've stated my gender, my name is never declined under the other one.
3. My name is never declined partly as a man's and partly as a woman's.
4. If the parts of my name disagree about my gender, and it makes a difference, nobody picks one
   for me. The name is flagged.
5. A flagged name comes back exactly as I wrote it.
6. Only the forms of words change. My spaces, hyphens and initials stay as they were.

## Other rules that a user would notice
- A single letter is an initial. So is any word with a dot after it, except that at the end of the
  name it needs two letters or fewer, since that dot may be a full stop.
- A particle only counts as one when another word follows it.
- Any dash joins two words into one part, even with spaces around it. A comma says nothing about
  the order.
- A digit counts as a letter, so a word that ends in one usually has no rule.
- A stress mark is kept in the stem, and lost if its letter is replaced. A listed name with forms
  of its own is written as the rules spell it, in capitals or lower case if the original was.
- е and ё are different letters, so rules list both spellings.
- A word whose form the person supplies says nothing about their gender, unless it's a listed name.
- Of the orders that fit equally well, those whose sure evidence conflicts, with itself or with the
  stated gender, are dropped if any other is left.
- A name with no words is flagged as `no_order`, in every case that the rules cover.
- A case that the rules don't cover is no error if no word needs a rule.
