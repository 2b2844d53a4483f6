# Notes

## Open questions about the spec
None.

## Rules that must always hold
1. If I've said how my name is written in a case, it's written that way. A form with no word in it
   doesn't say how. What I supply is never shortened.
2. If I've stated my gender, my name is never declined under the other one.
3. My name is never declined partly as a man's and partly as a woman's.
4. If the parts of my name disagree about my gender, and it makes a difference, nobody picks one
   for me. The name is flagged. With `cautious` rules, such as the Polish ones, that holds whichever
   of the listed orders it's in. Other rules, such as the Russian ones, only look in the orders that
   fit best, so Анна Иванович is a woman with that surname. If my title shows my gender, only the
   orders that are tried for that gender count, so pani Anna Maria Marek is a woman.
5. A flagged name comes back exactly as I wrote it.
6. Only the forms of words change. My spaces, hyphens and initials stay as they were.
7. With the Polish starter rules, my surname gets the same form whether I write it before or after
   my given names, in a name of up to three parts, unless the name is flagged. A listed title at
   the start counts as a title here, and not as my surname.
8. A blank form never makes my name, or a part of it, disappear.
9. My initials and my numeral, as README.md defines them, stay as I wrote them unless I supply a
   form for them.
10. A word of mine that mixes Latin and Cyrillic letters is never changed by a rule for endings.
11. My title never changes how the rest of my name is declined, except by showing my gender.
12. My title and my name are never declined under different genders.
13. A title never overrides a gender that I've stated or a form that I've supplied.
14. My surname and my titles are written in the short form just as they are in the full one.
15. A caller who doesn't ask for the short form gets the full one, just as if there were no other.
16. If I supply a word in the form that the rules for its role give a man, where they leave a woman's
    unchanged, the rest of my name is never declined as a woman's, unless I've stated that gender.
    The reverse holds too.
17. Unless I state my roles, no word of mine is shortened as a patronymic if no patronymic rule
    matches it.
18. A mark that I type for an apostrophe, as README.md lists them, never splits my word.

## Other rules that a user would notice
- A `usually` rule gives way to a sure one, and the answer is `guessed`. Sure rules that disagree are
  a conflict, however many are on each side.
- A name with no evidence of gender is flagged if the forms would differ.
- Anna Maria Marek and Anna Kowalska Lech are flagged until a gender or roles are stated, or a title
  shows the gender, since the Polish rules can't tell them from names whose parts do disagree.
- A supplied form of one word doesn't stop the name being flagged for doubt about another.
- A form is blank if it has no letter or digit that shows, so the Hangul filler U+3164 is blank. In a
  supplied or fixed part, that filler is a letter, so the name has to have it too.
- A supplied part is matched by its words alone, so "Волк Петров" matches Волк-Петров. Its form also
  replaces the text between those words, so there rule 1 comes before rule 6.
- A dot at the end of the name may be a full stop, so it only makes an initial of two letters or fewer.
  Invisible characters before any dot are ignored, as they are inside a word, and stay in the text.
- An apostrophe isn't one of the four letters that a surname needs before a dot. Any word that scores
  as such a surname is spared, whatever its role, so "господин. Иванов" gives "господину. Иванову".
- Any rule for a whole name, even an `if` or `usually` one in another role, stops two capitals or a
  numeral from being an initial, though a title's line doesn't. A single letter or a dotted word is
  one even if it's listed, unless it's such a surname, or is in a hyphenated title at the start.
- A particle only counts as one when another word follows it. At the end of a name it's a part, which
  the Russian rules decline (Иван Ван) and the Polish rules keep as it is (Beethoven, Ludwig van).
- Any dash joins two words into one part, even with spaces around it. A comma says nothing about
  the order.
- A digit counts as a letter, so a word that ends in one usually has no rule.
- A few Indic letters, such as U+0D4E, form one character with whatever follows. Before a space, a
  dash or a dot, such a letter counts as punctuation, and never changes. One of rule 18's marks after
  it is part of the letter.
- An initial scores 1 as a given name or a patronymic, and 0 as a family name. A hyphenated part
  scores as its best word does.
- A stress mark is kept in the stem, and lost if its letter is replaced. The same goes for one of rule
  18's marks, so Толсто´й gives Толстому. A listed name with forms of its own is written as the rules
  spell it, in capitals or lower case if the original was.
- A name or a title that one rule lists as male and another as female counts as `either`, so an added
  line can't take a gender away.
- With the Russian rules, a word in -ич fits a surname as well as a patronymic, apart from six listed
  patronymics such as Ильич.
- The ending of a word that mixes Latin and Cyrillic letters says nothing about its gender or role,
  even if its form is supplied. Listing it whole only gives it a form if that line has forms.
- Kania, Kozioł, Kwiecień, Marzec, Косой, Кравец and Соловей have the same forms when they're read
  as given names, so Leon Kozioł is declined though either word could be the surname.
- е and ё are different letters, so rules list both spellings.
- A fixed word, or one that's supplied in an irregular form, says nothing about gender, unless it's a
  listed name, a title or a supplied patronymic. Biała, Cicha, Czarna and Wesoła are listed, so a man
  who supplies one also has to state his gender. A word that's both fixed and supplied is supplied.
- Outside rule 16, a word that's supplied in the form that its gender's rule gives is evidence as
  usual. If the other gender has that form too, as with Голову, it counts as a `usually` rule does,
  unless it's a listed name or a patronymic.
- For rule 16, the form may be any word of what's supplied for that word's part, in any capitals. It
  counts for a word that would stay as an initial too, as with DROWI for DR. A listed name still shows
  its own gender as well, so Кармену for Кармен is a conflict.
- Of the orders that fit equally well, those whose sure evidence conflicts, with itself or with the
  stated gender, are dropped if any other is left. `cautious` brings them back where rule 4 needs it.
- `cautious` doesn't try a part in another role if a best order already has it there, or has it as a
  patronymic. With no gender stated, it also tries a likely surname that would show the other gender.
- A surname that's tried as a listed given name is compared under the gender that the best order
  gives, so Анна А. Роман is declined as a woman's name. Any word that's read as a patronymic and isn't
  an initial counts as a spelled-out one. If best orders tie, it only rules out the try in its own.
- If a flag has several reasons, a conflict with a title at the start comes first, and then a title
  later in the name. Of the others, `conflicting_gender` comes first, and then `unknown_gender`.
- With the Polish rules, an unlisted name in -cia, -sia or -zia beside a listed given name or an
  initial may be a surname such as Garcia, so Zosia Anna Kowalska is flagged where that matters.
- A name with no words is flagged as `no_order`, in every case that the rules cover.
- A case that the rules don't cover is no error if no word needs a rule.
- A title is a whole part, so Pan-Nowak and Nowak-Ksiądz have none. A particle is no part, so it's
  never a title, and a title after it isn't at the start.
- A title keeps each capital in its place, so Г-Жа gives Г-Же. A word of it that's all capitals stays
  so, and the capitals in the rules don't matter.
- A title's dot at the very end may be a full stop, as any word's may, so "pan mgr." gives
  "panu mgrowi.", and "Jan Nowak prof." is flagged.
- If a title is in a conflict that doesn't change the form, the answer names no gender. Nor does a
  `certain` answer name a title's gender.
- `wrong_role_count` holds the nearest number of roles that would do. For "pan Jan Nowak", that's 2
  if there were too few, and 3 if there were too many.
- A surname that's taken for a title can change the other surname's form. With Ksiądz fixed, the dative
  of Oliwia Ksiądz Nowak has "Nowak", and that of Ksiądz Nowak Oliwia has "Nowakowi".
- Иванов г-н isn't flagged. The two letters are initials there, so they stay as written.
- A new initial keeps its letter's stress mark. A letter that shows nothing, such as U+3164, is passed
  over, and Polish Cz or Sz counts as two letters, so Czesław gives "C.".
- A surname is spelled out if any word of it isn't an initial in the name as it was given, whatever
  form is supplied for it.
- For a short form, `cautious` also flags a name if a part's likely role changes which words are
  shortened, as rule 7 needs. So Oliwia Anna Nowak is flagged until Oliwia is listed, since it reads
  just like Sowa Anna Nowak.
- Rule 17 goes by each half of a hyphenated word, and by every order that's tried. It's about the
  answer's text, so a flag still offers such a short form as a candidate.
- If no roles could shorten a word, as in J. R. R. Tolkien, the short form needs no order.
- In the nominative, a later title gets a short form flagged as it would a full one in other cases,
  unless no roles could shorten a word.
- A short form in the nominative names the gender and roles that were inferred, if a word was
  shortened. Otherwise it's the full form's answer.
