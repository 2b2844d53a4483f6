# declension
In languages such as Russian and Polish, a name changes its endings in phrases like "a letter from
someone" or "a gift for someone". This package puts a full name into the grammatical case that a
sentence needs, and can shorten it to a surname with initials.

You give it rules for the endings, and it comes with starter rules for Russian and Polish. It works
out which part is the given name, the patronymic and the family name, and which gender they show,
and it says how sure it is. When it can't tell and it matters, the name comes back unchanged and
flagged.

## Getting started
Add the package with `stet add DIR names/declension`, where DIR is this folder. Then call `decline`
for a name's full form, or `decline_short` for its short one.

```stet
import names/declension { Answer, Person, Rules, decline, decline_short }
import names/declension/samples

fn show(answer: Answer) {
  match answer {
    :declined(form) => Console.print("{form.text} ({form.confidence})")
    :flagged(flag) => Console.print("Please check {flag.text}: {flag.reason}")
  }
}

fn main() {
  rules = Rules.parse(samples.russian)  // Do this once, and keep the result.

  person = Person { name: "Шмидт Отто Юльевич" }
  show(decline(rules, person, :dative))
  show(decline_short(rules, person, :dative))

  // Саша may be a man or a woman, and only a man's Шмидт changes.
  show(decline(rules, Person { name: "Саша Шмидт" }, :dative))
  show(decline(rules, Person { name: "Саша Шмидт", gender: :female }, :dative))
}
```
It prints this:
```text
Шмидту Отто Юльевичу (likely)
Шмидту О. Ю. (likely)
Please check Саша Шмидт: unknown_gender
Саше Шмидт (likely)
```
For Polish, use `samples.polish`. demo/main.stet is a longer example.

An answer that isn't flagged can still be wrong, so read
[Wrong answers without a flag](#wrong-answers-without-a-flag) before you rely on one. The last two
sections say [what's proved](#whats-proved) and [what's only tested](#whats-only-tested).

## What you pass
Both functions take the rules, a `Person` and a case. The cases are `nominative`, `genitive`,
`dative`, `accusative`, `instrumental`, `locative` (Russian's prepositional) and `vocative`. A
`Person` needs only its `name`. Each other field overrides what the package would infer.

| Field | Example | Meaning |
|-|-|-|
| `name` | `"Jan Gołąb"` | This is the name in the nominative. |
| `gender` | `:male` | Every part is declined under it, whatever the endings suggest. |
| `roles` | `[:given, :family]` | Each part has one, which is `given`, `patronymic` or `family`. A hyphenated name is one part, and so is an initial. A particle or a title has no role. |
| `forms` | `Map.of_pairs([(:genitive, "Janka")])` | These are the person's own forms of the whole name. |
| `part_forms` | `[PartForm { part: "Gołąb", case: :genitive, form: "Gołębia" }]` | These are their own forms of a word, or of several in a row. The rules decline the rest. |
| `fixed_parts` | `["Gołąb"]` | They keep these words the same in every case. |

Below, a form is *supplied* if it's in `forms` or `part_forms`, and a word is *fixed* if it's in
`fixed_parts`. A supplied or fixed part may have spaces or invisible characters around it, but no
punctuation.

A call fails only for a caller's mistake: a case that the rules lack, the wrong number of roles, a
part that isn't in the name or has two forms in one case, or a supplied form that has no word in it,
such as "" or " - ". That last is `Error.blank_form` for the whole name, and
`InvalidPart.blank_form` for a part. Only the forms for the wanted case have to have a word, and if
there's a form of the whole name, those of its parts aren't looked at.

## What you get
An answer is either `:declined` or `:flagged`, and `answer.text()` gives the text of both kinds.

A declined answer has the `text`, the `gender` and `roles` if they were settled, and a `confidence`:
- It's `certain` if no rule was needed, as when the person supplied the form.
- It's `likely` if the gender was stated or shown by a title, or made no difference, or a sure rule
  gave it and nothing disagreed. The form is then as good as the rules.
- It's `guessed` if the form depends on a gender that came from a `usually` rule, or went against
  one.

A flagged answer has the `text` as it was given, the `candidates` that a person could choose from,
and a `reason`:
- `conflicting_gender` means that the parts or titles disagree, as in Иван Петрова or pani Kowalski.
- `unknown_gender` means that no part shows the gender, as in Саша Шмидт.
- `unclear_roles` means that several orders fit equally well, the surname may be a listed given
  name, `cautious` rules doubt the best order, or a title comes later in the name. State the roles,
  list the given names, or list fewer orders.
- `no_order` means that the rules list no order with that many parts.
- `no_rule` means that a word has no rule. A name is never half declined.

Doubt that doesn't change the form isn't flagged, so Саша Шевченко is declined.

## The short form
`decline_short` turns the given names and patronymics into initials. Pass it the whole name, since
the words that it shortens still show the gender and roles. In the dative, Шмидт Отто Юльевич gives
Шмидту О. Ю., but Шмидт Анна Петровна gives Шмидт А. П.

A word's initial is its first letter, just as it's written, and a dot, unless one follows already.
Each half of a hyphenated name gets its own, so Анна-Мария Петрова gives А.-М. Петровой. The parts
stay in their order, and surnames, titles and particles are as in the full form. If no surname is
spelled out, as in Анна Петровна or Иван П., nothing is shortened.

An initial or a numeral stays as it was written, so Jan III Sobieski gives J. III Sobieskiemu. What
a person supplies is never shortened: a form of their whole name comes back whole, and a supplied or
fixed word is written as they said. So leave out the supplied forms of any words that you want as
initials.

Its confidence is the full form's, except that `certain` becomes `likely` if a word was shortened.

A name that's flagged in the full form is flagged for the same reason. Any other is flagged
`unclear_roles` if it's in doubt which words to shorten, as in Leon Kozioł, or in Иван Петрович,
which may have no surname. Unless its roles are stated, so is a name that would have a word
shortened as a patronymic, though no patronymic rule matches it, as in Анна Иванова (Петрова).
Shortening needs the roles, so these can happen in the nominative too, and so can `no_order`. A
flag's candidates are short forms, and its text is the name as it was given.

So more names are flagged than in the full form, unless their given names are listed or their roles
are stated. Jan Leon Nowak is, since Leon could be a given name or a surname. The short nominative
of Иоганн Себастьян Бах needs its roles stated, since the Russian rules have no order with two given
names.

## Wrong answers without a flag
These are the known ways to get a wrong answer that isn't flagged. The examples use the starter
rules, and are in the dative unless they say otherwise. To *list* a name or a title is to add a line
for it, as [Writing rules](#writing-rules) shows.

### The rules misspell a word
The starter rules have the regular patterns and some common names, and don't know where a word is
stressed. For any word that they get wrong, add a line with its forms, or supply the form.
- **An irregular surname gets the regular endings.** Only a few are listed, such as Kania, Kozioł,
  Kwiecień, Marzec, Косой, Кравец and Соловей. Any other needs a line like this at the end of the
  rules:
  ```text
  if male Orzeł : Orła Orłowi Orła Orłem Orle Orle
  ```
- **A Polish woman's adjective is declined as a noun.** Spelling can't always tell them apart
  (Czarna, Sarna). So the only women's surnames that decline as adjectives are those in -ska, -cka,
  -dzka and -czna, and Biała, Cicha, Czarna and Wesoła. Any other needs a line like this:
  ```text
  female Mała : Małej Małej Małą Małą Małej Mała
  ```
- **Some other names match the wrong ending.** In Polish, Hołownia gives Hołownii, Żmija gives
  Żmiji, Bek gives Bkowi, Kluska gives Kluskiej and Sosna gives Sosnie. In Russian, Рябой gives
  Рябою, Сова gives Совой, and the genitive of Ха is Хы. Кара-Мурза gives Каре-Мурзе unless Кара is
  fixed.
- **A form that's supplied for one case does nothing for the others.** With the genitive Gołębia
  supplied, Jan Gołąb still gives Janowi Gołąbowi. Supply each case that you use.

### The roles or the gender are misread
- **The name is in an order that the rules don't list.** It's read as the listed order that fits
  best. List every order that your data has, or state the roles.
- **An unlisted given name changes places with the surname.** It may end like a surname, so that
  Василина Коваль gives Василиной Коваль. Or the surname may be the only listed given name, as in
  Oliwia Nikola Marek. The short form then cuts the surname, so Oliwia Marek gives Oliwii M., or
  leaves a given name spelled out, as with Izaak in Jan Izaak Nowak. List the given names that your
  data has, or state the roles. Listing Oliwia gets Oliwia Marek flagged, and stating the roles
  gives O. Marek.
- **Hugo can cost a short form its surname.** It's only listed as a surname, so Hugo Kołłątaj gives
  Hugo K. Add `male Hugo : fixed` as a given name, which gets that flagged, and state the roles.
- **The first of two given names is read as the surname before a patronymic,** even if it's listed.
  Марина Анна Петровна gives Мариной Анне Петровне. State the roles, or add `cautious` to have it
  flagged.
- **A surname that's joined to a listed given name can be declined as one.** For a woman, Эльвира
  Иванова-Роман gives Эльвире Иванове-Роман. List Эльвира, or state the roles.
- **An initial may be read as the surname.** A. Marek is a man called Marek. For Ms Marek, state her
  gender.
- **An unlisted given name in -ь shows no gender,** so a misleading surname decides it. Рахиль Левин
  gives Рахилю Левину. State the gender, or list the name to have it flagged.

### A word is taken for a title or a particle, or the reverse
- **An unlisted title is read as a name, and can be shortened.** The short form of Pani Prezes Nowak
  is Pani P. Nowak. List the titles that your data has.
- **Stating two roles turns a title into a name,** if only one part follows it. With `given`,
  `family`, Pani Nowak gives Paniemu Nowakowi. Give no role for a title, and don't state the same
  roles for a whole list of names.
- **A surname that's spelled like a title is taken for one if it comes first,** even if it's
  supplied or fixed. Ksiądz Jan gives Księdzu Janowi, unless you state the roles `family`, `given`.
- **A name that's spelled like a particle is taken for one,** unless it comes last. Ван Иван
  Петрович gives Ван Ивану Петровичу. Supply its form, since it can't be given a role.
- **A last particle can cost a short form its surname.** The short nominative of Бисмарк О. фон is
  Б. О. фон. Write the particle before the surname, or fix it and state the roles `family`, `given`,
  `family`.

### An abbreviation is taken for a name, or the reverse
- **An abbreviation that isn't an initial gets endings.** Ал-др gives Алу-дру, and MBA gives MBIE.
  JRR is declined too, and so is АС in a name that's all capitals. The short form of ИВАНОВ АС is
  ИВАНОВУ А., which has lost an initial. Put such words in `fixed_parts`.
- **A surname of two capitals is taken for initials.** Виктор АН gives Виктору АН, unless the
  surname is listed, as by the line `either Ан`.
- **A name before a dot can be taken for an initial.** "Петров Ян." leaves Ян undeclined, and
  Шмидт.О.Ю. comes back unchanged. Remove the dot, or supply the word's form.
- **An unusual mark between two letters splits the word.** Лук"янов gives Луку"янову. Replace the
  mark with an apostrophe.

## How a name is read
### Words, particles and initials
A hyphenated name is one *part* with one role, but each half is a *word* that's declined by itself.
A particle, such as фон or van, is a word that the rules list as one, and that comes before another
word. The rules never change a particle or an initial.

An initial is a single letter, or a word with a dot after it. But a dot doesn't make an initial of a
word that has four letters or more and scores 2 or 3 as a family name (see [Roles](#roles)), so
Иванов.И.И. gives Иванову.И.И.

Unless a rule lists it as a whole name, a word is also one initial if:
- it's exactly two capitals, and the name has a lower-case letter somewhere, as in JK Kowalski; or
- it's made only of the Latin capitals I, V and X, as in Jan III Sobieski.

A title at the start, such as г-н, is neither a name nor initials. Any other word is declined as a
name.

People type U+0060 (a backtick), U+00B4, U+2018 and U+2032 for an apostrophe or a stress mark.
Between two letters, these never split a word. They stay in the text, and matching ignores them, as
it does a soft hyphen. Elsewhere they're punctuation. The apostrophes ', ’ and ʼ don't split a word
either, but any other mark between letters does, and each half is then declined.

No ending matches a word that has both Latin and Cyrillic letters, such as Петрóва with a Latin ó.
Where it needs a rule, the name is flagged `no_rule`. You can still supply the word, fix it, or list
it whole with its forms.

### Roles
The roles come from the listed order that fits best. A part scores 3 as a sure whole name, 2 for a
sure ending, and 1 for any other rule in that role. [Writing rules](#writing-rules) says which rules
are sure.

The Polish starter rules read names of up to three parts. Three parts are two given names and a
surname, or a given name and two surnames, and either the given names or the surnames may come
first.

A part that every best order reads as the surname is also tried as a given name, if all its words
are listed as such. The name is flagged if that changes the form that was asked for, full or short,
as it does for Георгий Роман. Stated roles rule this out. So does a spelled-out patronymic, as in
Роман Иван Петрович, unless the rules are `cautious`.

In a name of three parts, the best order can make a part a given name just because of where it
stands, as with Wróbel in Wróbel Jan Izaak. Rules with the line `cautious`, as the Polish ones have,
also try each part in the role that it looks like, and flag the name if that changes its form. A
part looks like a given name if all of its words are listed as such. Otherwise it looks like a
family name if it would show a gender as one, or scores more as one, or if another part leans
further toward a given name.

### Gender
Each word's rule may show a gender, and the whole name is declined under one. A `usually` rule gives
way to a sure one. If sure rules disagree, or no word shows a gender, the name is flagged wherever
the two genders' forms differ. A stated gender always wins.

A supplied form can show the gender. If the rules for a word's role change it for one gender and
leave it unchanged for the other, supplying that very changed form is sure evidence of the first, as
with Nowakowi for Nowak. A title that's supplied that way, as with drowi for dr, shows that gender.
A word that's read as a patronymic keeps its evidence, whatever form is supplied for it.

Unless the gender or the roles are stated, or a title shows the gender, `cautious` rules also flag a
name whose words surely disagree about gender in any of the listed orders, if that changes its form.
So Anna Kowalski Lech isn't taken for a man called Lech, and Anna Maria Marek needs her gender
stated.

### Titles
A name's titles are the listed parts at its very start, however many, ignoring capitals. They have
no role, and the rest of the name is read as if they weren't there. A name may be all titles. In the
dative, Pan Nowak gives Panu Nowakowi, and Г-н Иванов gives Г-ну Иванову.

The starter rules list these:

| | Polish | Russian |
|-|-|-|
| A man's | pan, ksiądz, szanowny | господин, г-н, гражданин |
| A woman's | pani, szanowna | госпожа, г-жа, гражданка |
| Anyone's | profesor, doktor, dr, mgr, prof, hab, inż, ks | доктор, профессор, гр, тов, проф |

A title is declined under the same gender as the name, and keeps its capitals and its dash. A title
of one word that would be an initial, as in dr. Jan Nowak or DR Kowalski, stays as written. You can
supply or fix a title like any part. In all these cases it still shows its gender.

If no gender is stated, a title's gender counts as if it had been, so pani Iga Świątek is declined
though Iga Świątek is flagged. But if two titles disagree, or a word surely shows the other gender
in an order that's still tried, the name is flagged `conflicting_gender`, unless both genders give
the whole name the same form. A stated gender wins over a title's, and if the title has no form for
it, the name is flagged `no_rule`. A title that shows no gender can still make it matter, so dr
Sikora is flagged though Sikora isn't.

Stated roles belong to the name's last parts, which are then never titles, and any parts before
those have to be titles. A listed title later in the name may be a surname, as in Jan Ksiądz. If it
needs a rule and no roles are stated, the name is flagged `unclear_roles`.

## Writing rules
The rules are plain text, which you pass to `Rules.parse`. To extend the starter rules, add lines to
their end, as in `Rules.parse(samples.russian + "either Ан")`. Both end in their `[family]` section,
so put the line `[given]` before any given names that you add.

```text
cases genitive dative            # Each rule gives its forms in this order.
order given family               # The orders that names may come in.
order family given
cautious                         # Optional. Flags more names whose roles are in doubt.
particles фон де Бонч            # Words that never change, and take no place in an order.

[given]                          # Or [patronymic], [family], or several: [given family].
male           Иван Никита       # Known names, which decline by their endings.
either         Саша
male           Лев    : Льва Льву
usually female -а
if either      -а     : -ы -е
if either      -(ш)а  : -и -е    # Letters in brackets have to be there, and stay.
if male        -(н|г) : -а -у

[family]
male           -(ов|ин)  : -а -у
female         -(ов|ин)а : -ой -ой
if male        -(т|к)    : -а -у
if female      -(т|к)    : fixed # It never changes.
either         -енко     : fixed
```
A rule has a gender (`male`, `female` or `either`), whole names or endings, and perhaps forms. An
ending's form replaces the letters outside its brackets, and `-` alone is the empty ending. How a
rule begins says what a match proves:

| It begins with | A match is |
|-|-|
| just the gender | sure evidence of that gender and role |
| `usually` | a tendency, which gives way to sure evidence from another word |
| `if` | no evidence of gender. It only says how the word declines. |

A word takes its evidence, and separately its form, from the most specific rule that has one: a
whole name, or else the longest ending that's shorter than the word. The order of the rules doesn't
matter, and `Rules.parse` refuses two that contradict each other, giving the line. Matching ignores
capitals and stress marks, and each half of a hyphenated name is matched by itself. An accent that
makes a Latin letter of its own, as in ó or á, isn't a stress mark.

To add titles, put a `[title]` section after the rest of your rules:
```text
[title]
male      kolega : kolegi koledze kolegę kolegą koledze kolego
if male   prezes : prezesa prezesowi prezesa prezesem prezesie prezesie
if female prezes : fixed
```
A plain `male` or `female` line shows that gender, and an `if` or `either` line shows none. A title
needs forms or `fixed`, and can't be an ending, say `usually`, or share its heading with a role. It
may have hyphens, and then each form has as many. A hyphen matches any one dash with nothing else
around it, so the letters of г-н aren't initials at the start of a name, and those of Г.-Н. are.

## What's proved
The compiler proves the statements below for any rules and any name, in every call that returns.
They're about `decline`, apart from those under "The short form".

They say that an answer follows your rules, and not that it's good Russian or Polish. Nor is it
proved that the order which fits best has the true roles. So they don't rule out any of the
[wrong answers](#wrong-answers-without-a-flag) above.

Below, a *reading* is one of the orders that are tried, with a gender. That's the stated gender, or
else any that the titles and words don't rule out in that order.

**Your own forms**
- A person's own form of their whole name is returned exactly, as `certain`, if it has a word.
- Without one, a form that's supplied for a part takes the place of that part's words wherever they
  stand, and of no others. A fixed part stays as it is, and a part that isn't in the name is refused.
  If the name is declined, it has each form that was supplied for that case.
- A form with no word in it never takes the place of the name or of a part. If it would, the call
  fails.

**The text**
- Splitting a name loses, adds and moves no text. A declined name is each word's form with the text
  between the words put back, except between the words of one supplied form.
- An initial or a particle that isn't in a title stays as it is, unless the person supplies a form
  for it.
- No ending matches a word that mixes Latin and Cyrillic letters. If such a word needs a rule, and
  none gives it forms as a whole name, the name is flagged `no_rule`, unless `no_order` or a title
  gives another reason.
- A name in the nominative is unchanged, unless the person supplies forms.
- A flagged name comes back exactly as it was given.

**Gender**
- A form that the rules give declines all of its words, titles included, under one gender, which is
  the stated one if there is one.
- With no gender stated, the rules give that same form for each gender that the words or titles point
  to, and for both if they point to neither. A `usually` rule counts unless a sure one or a title goes
  against it. So a name that points to both genders, in an order that's tried, is flagged if their
  forms differ.
- If a word or a title is supplied in the form that the rules give one gender, where they leave it
  unchanged for the other, the rest is declined under the first or flagged, unless a gender is stated.
  For the later words of a longer part, that's only tested.
- With `cautious` rules, a conflict of sure rules that changes the form is flagged in whichever of
  the listed orders it arises, unless the person gives their gender, roles or whole form, or their
  titles show one gender.

**Titles**
- The words after the titles are split into the same parts, initials and particles as they would be
  alone, and the titles take no role. That they then get the same forms is only tested.
- If a name is declined under its title's gender, stating that gender gives the same text and
  confidence.
- With no gender stated, a declined answer never names a gender that goes against a title. If a title
  disagrees with another, or with a sure word in an order that's tried, and that changes the form,
  the name is flagged `conflicting_gender`.
- A later title that needs a rule gets the name flagged, unless roles or a whole form are given.
- A name with no listed title in it is read just as it would be if the rules had no titles.

**Roles**
- Stated roles are the only ones tried. Otherwise the listed orders with the best score are tried. In
  a tie, an order is dropped if its sure words disagree, with each other or with a gender that's stated
  or shown by a title, and another order's don't. A name that's all titles has just the empty order.
- If they all have a listed given name as the surname, each that has no spelled-out patronymic is also
  tried with that part as a given name, where that changes its form. Only `cautious` rules try any
  others.
- `cautious` only ever turns a form into a flag. If a name is declined with that line, it gets the
  same text without it.

**The answer**
- Without a form of the whole name, an answer is `certain` exactly when the name has words and none
  of them needs a rule. Its text is then the name with just the supplied forms put in.
- Any other name is declined exactly when it has readings, they all give the same form, and no later
  title gets it flagged. The answer names a gender, or roles, exactly when the readings agree on that.
- It's `guessed` exactly when the form depends on an unsure gender. A gender is sure if it's stated or
  shown by a title, or if a sure rule gives it and no word goes against it.
- A flag's candidates are the forms that its readings have, all of them and no others, so the right
  form may not be among them. Its reason is as described above, and it never asks about a gender or
  roles that were stated.
- Apart from a supplied form or part that can't be used, `decline` only fails for the wrong number of
  roles, or for a case that the rules lack and a word needs.

**The short form**
- `decline_short` fails just when `decline` does. A person's own form of their whole name gets the
  same answer. Without one, a declined name has each form that was supplied for a part in that case.
- A declined short form is the full form word for word, except that a word that's read as a given name
  or a patronymic becomes its initial, if a surname is spelled out. A word that's read as a surname, a
  title, a particle or an initial, or that was supplied or fixed, is just as in the full form.
- If it's declined with no word shortened, it's the full form's answer. With a word shortened, it's
  `guessed` if the full form was, and `likely` if not.
- A name that's flagged in the full form is flagged for the same reason.
- Any other is flagged if the orders that are tried would shorten different words, or would if a
  surname were tried as a listed given name, as above. It may also be flagged if it has no order, a
  later title or a patronymic that no rule matches, but never if its roles are stated.
- Without `cautious`, the short form tries no orders beyond the full form's but those that have a
  surname as a listed given name.
- Unless roles are stated, a declined short form has no word shortened as a patronymic that no
  patronymic rule matches.
- A flagged name comes back exactly as it was given. Its candidates are the short forms that its
  readings have, all of them and no others.

## What's only tested
The proofs take these as given:
- where each word begins and ends, and whether a dot follows it;
- a word's letters, their capitals and alphabets, and which is its first;
- which words make up one part, and which parts are titles;
- what the rules say about each word or title, and how an ending is put on its stem;
- whether a supplied form is blank, or is the regular one.

So the following are only tested. Several tests use a *plain model*, which is a slow, simple version
of the package that's written separately. It's compared with the whole answer on every name of up to
three words from a small vocabulary, with initials, numerals, particles, titles, mixed alphabets and
supplied forms.

**Words**
- A space, a dash or a dot is never inside a word, where an ending could replace it. This is tried
  beside every Unicode character, and on generated names.
- A mark that's typed for an apostrophe never splits a word. Each of the four is tried beside every
  letter in Unicode, and between any two letters of a few names.
- Matching ignores capitals and stress marks, and a word keeps its stem and capitals. This is tried
  on examples, every capital in Unicode, and both stress marks on the Cyrillic vowels.
- Two capitals and numerals are recognized, and so is a name with a lower-case letter. This is tried
  on every word of two or three letters from a small alphabet, in three encodings.
- A word that mixes alphabets is recognized. Every Latin and Cyrillic letter is tried in each place.
- A dot after a word is found, and a surname's four letters are counted. This is tried with every
  invisible character before the dot, a few anywhere in a name, and surnames in every place.
- Words are grouped into the right parts. This is tried against the plain model.

**Rules and roles**
- Rules are read correctly, a repeated order counts once, and a word gets its most specific rule.
  This is tried on examples, and on generated rules against a model of their own.
- The starter rules give the right forms for a set of examples, and each Russian rule with ё has
  both spellings.
- `cautious` adds the orders that this page describes. This is tried against the plain model.
- A listed Russian given name gets the form of its true role, or a flag. Every listed man's and
  woman's name is tried before and after eight surnames, with its gender stated.
- A Polish surname has one form before and after the given names. This is tried on every name of up
  to three parts from a small vocabulary, and with each particle, with titles and in the short form.

**Titles**
- Titles are found, with and without stated roles, and keep their capitals, dashes and
  abbreviations. This is tried on examples, every dash in Unicode, generated names and the plain
  model.
- A title changes the rest of a name only by its gender. Every short name from a small vocabulary is
  tried with and without titles, in both languages.

**Supplied forms**
- A blank form is recognized. This is tried on every Unicode character, and on generated runs of
  spaces and marks.
- A supplied part is only refused if it's missing, has punctuation around it, contradicts another or
  has a blank form. This is tried on examples, every invisible character around a part, and every
  pair of short parts.
- A word that's supplied in its regular form still shows its gender. This is tried on each part of
  names from a small vocabulary, in every case.
- A form that only one gender has shows that gender in a longer part too, and a supplied patronymic
  keeps its evidence. This is tried on each word of names from a small vocabulary, in five cases,
  and against the plain model.

**The short form**
- An initial is the word's first letter, and `cautious` adds the right orders for a short form. This
  is tried on examples, generated names and the plain model, in the dative.
- `cautious` only ever turns a short form into a flag. This is tried on every Polish name of up to
  three words from a small vocabulary.

That no call panics isn't proved either. Indexes are checked at run time, and tests try generated
names.
