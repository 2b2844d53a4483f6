# Notes

## Open questions about the spec
None.

## Rules that must always hold
1. If I've said how my name is written in a case, it's written that way, whatever title I have. What
   I supply is never shortened. A form with no word in it doesn't say how, and never makes my name, or
   a part of it, disappear.
2. If I've stated my gender, my name is never declined under the other one, whatever title I have.
3. My name, with its titles, is never declined partly as a man's and partly as a woman's. So if I
   supply a word in the form that the rules for its role give one gender, where they leave it unchanged
   for the other, the rest is never declined under the other, unless I've stated that gender.
4. If the parts of my name disagree about my gender, and it makes a difference, nobody picks one
   for me. The name is flagged. With `cautious` rules, such as the Polish ones, that holds whichever
   of the listed orders it's in. Other rules, such as the Russian ones, only look in the orders that
   fit best, so Анна Иванович is a woman with that surname. If my title shows my gender, only the
   orders that are tried for that gender count, so pani Anna Maria Marek is a woman.
5. A flagged name comes back exactly as I wrote it.
6. Only the forms of words change. My spaces and hyphens stay as I wrote them, and so do my initials
   and my numeral, as README.md defines them, unless I supply a form for them.
7. With the Polish starter rules, my surname gets the same form whether I write it before or after
   my given names, in a name of up to three parts, unless the name is flagged. A listed title at
   the start counts as a title here, and not as my surname.
8. A word of mine that mixes Latin and Cyrillic letters is never changed by a rule for endings.
9. A mark that I type for an apostrophe, as README.md lists them, never splits my word.
10. My title never changes how the rest of my name is declined, except by showing my gender.
11. My surname and my titles are written in the short form just as they are in the full one.
12. Unless I state my roles, no word of mine is shortened as a patronymic if no patronymic rule
    matches it.

## Other rules that a user would notice
### Words and parts
- A digit counts as a letter, so a word that ends in one usually has no rule. е and ё are different
  letters, so rules list both spellings.
- A few Indic letters, such as U+0D4E, form one character with whatever follows. Before a space, a
  dash or a dot, such a letter counts as punctuation, and never changes. One of rule 9's marks after
  it is part of the letter.
- A stress mark, or one of rule 9's marks, is kept in the stem and lost with the letters that are
  replaced, so Толсто´й gives Толстому.
- A listed name with forms of its own is written as the rules spell it, in capitals or lower case if
  the original was.
- Any dash joins two words into one part, even with spaces around it. A comma says nothing about
  the order.
- At the end of a name, a particle is a part, which the Russian rules decline (Иван Ван) and the Polish
  rules keep as it is (Beethoven, Ludwig van).
- A name with no words is flagged as `no_order`, in every case that the rules cover.

### Initials
- A dot at the end of the name may be a full stop, so it only makes an initial of two letters or fewer.
  That goes for a title too, so "pan mgr." gives "panu mgrowi.", and "Jan Nowak prof." is flagged.
- Invisible characters before any dot are ignored, as they are inside a word, and stay in the text.
- An apostrophe isn't one of the four letters that a surname needs before a dot. Any word that scores
  as such a surname is spared, whatever its role, so "господин. Иванов" gives "господину. Иванову".
- Any rule for a whole name, even an `if` or `usually` one in another role, stops two capitals or a
  numeral from being an initial, though a title's line doesn't. A single letter or a dotted word is
  one even if it's listed, unless it's such a surname, or is in a hyphenated title at the start. Later
  in a name, the letters of such a title are initials, so Иванов г-н isn't flagged.

### Supplied forms
- A form is blank if it has no letter or digit that shows, so the Hangul filler U+3164 is blank. In a
  supplied or fixed part, that filler is a letter, so the name has to have it too.
- A supplied part is matched by its words alone, so "Волк Петров" matches Волк-Петров. Its form also
  replaces the text between those words, so there rule 1 comes before rule 6.
- A supplied form of one word doesn't stop the name being flagged for doubt about another.
- A fixed word, or one that's supplied in an irregular form, says nothing about gender, unless it's a
  listed name, a title or a supplied patronymic. Biała, Cicha, Czarna and Wesoła are listed, so a man
  who supplies one also has to state his gender. A word that's both fixed and supplied is supplied.
- A supplied or fixed word is evidence as usual if the form that its gender's rule gives it is supplied
  for any part of the name. If the other gender's form is supplied too, or is the same, as with Голову,
  it counts as a `usually` rule does, unless it's a listed name or a supplied patronymic.
- The form that rule 3 speaks of has to be supplied for that word's own part, where it may be any of
  the words, in any capitals. It counts for a word that would stay as an initial too, as with DROWI for
  DR. A listed name still shows its own gender as well, so Кармену for Кармен is a conflict.

### Gender and roles
- Sure rules that disagree are a conflict, however many are on each side.
- A name or a title that one rule lists as male and another as female counts as `either`, so an added
  line can't take a gender away.
- The ending of a word that mixes Latin and Cyrillic letters says nothing about its gender or role,
  even if its form is supplied.
- An initial scores 1 as a given name or a patronymic, and 0 as a family name. A hyphenated part
  scores as its best word does.
- A surname that's tried as a listed given name is compared under the gender that the best order
  gives, so Анна А. Роман is declined as a woman's name. Any word that's read as a patronymic and isn't
  an initial counts as a spelled-out one. If best orders tie, it only rules out the try in its own.
- `cautious` doesn't try a part in another role if a best order already has it there, or has it as a
  patronymic. With no gender stated, it also tries a likely surname that would show the other gender.
- If a flag has several reasons, a conflict with a title at the start comes first, and then a title
  later in the name. Of the others, `conflicting_gender` comes first, and then `unknown_gender`.

### Titles
- A title is a whole part, so Pan-Nowak and Nowak-Ksiądz have none. A particle is no part, so it's
  never a title, and a title after it isn't at the start.
- A title keeps each capital in its place, so Г-Жа gives Г-Же. A word of it that's all capitals stays
  so, and the capitals in the rules don't matter.
- If a title is in a conflict that doesn't change the form, the answer names no gender. Nor does a
  `certain` answer name a title's gender.
- `wrong_role_count` holds the nearest number of roles that would do. For "pan Jan Nowak", that's 2
  if there were too few, and 3 if there were too many.
- A surname that's taken for a title can change the other surname's form. With Ksiądz fixed, the dative
  of Oliwia Ksiądz Nowak has "Nowak", and that of Ksiądz Nowak Oliwia has "Nowakowi".

### The short form
- A new initial keeps its letter's stress mark. A letter that shows nothing, such as U+3164, is passed
  over, and Polish Cz or Sz counts as two letters, so Czesław gives "C.".
- A surname is spelled out if any word of it isn't an initial in the name as it was given, whatever
  form is supplied for it.
- `cautious` also flags a name if a part's likely role changes which words are shortened, as rule 7
  needs. So Oliwia Anna Nowak is flagged until Oliwia is listed, since it reads just like
  Sowa Anna Nowak.
- Rule 12 goes by each half of a hyphenated word, and by every order that's tried. It's about the
  answer's text, so a flag still offers such a short form as a candidate.
- If no roles could shorten a word, as in J. R. R. Tolkien, the short form needs no order. Otherwise a
  later title gets it flagged in the nominative, as it would a full form in other cases.
- A short form in the nominative names the gender and roles that were inferred, if a word was
  shortened.

### The starter rules
- With the Russian rules, a word in -ич fits a surname as well as a patronymic, apart from six listed
  patronymics such as Ильич.
- Kania, Kozioł, Kwiecień, Marzec, Косой, Кравец and Соловей have the same forms when they're read
  as given names, so Leon Kozioł is declined though either word could be the surname.
- With the Polish rules, an unlisted name in -cia, -sia or -zia beside a listed given name or an
  initial may be a surname such as Garcia, so Zosia Anna Kowalska is flagged where that matters.
- The Polish rules can't tell Anna Kowalska Lech from a name whose parts do disagree, so it's flagged
  until a gender or roles are stated, or a title shows the gender.
