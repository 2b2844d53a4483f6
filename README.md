# declension
Puts a full name into the grammatical case that a sentence needs, in languages such as Russian or
Polish. You supply the ending rules. The package works out which part is the given name, the
patronymic and the family name, and which gender they show, and says how sure it is. When it can't
tell and it matters, the name comes back unchanged and flagged.

Add it with `stet add DIR names/declension`, where DIR is this folder.

```stet
import names/declension { Person, Rules, decline }
import names/declension/samples

fn main() {
  rules = Rules.parse(samples.russian)  // Do this once, and keep the result.

  for name in ["Салтыков-Щедрин Михаил Евграфович", "Анна Шмидт", "Иван Петрова"] {
    match decline(rules, Person { name }, :dative) {
      :declined(form) => Console.print("{form.text} ({form.confidence})")
      :flagged(flag) => Console.print("Please check {flag.text}: {flag.reason}")
    }
  }
}
```
```text
Салтыкову-Щедрину Михаилу Евграфовичу (likely)
Анне Шмидт (likely)
Please check Иван Петрова: conflicting_gender
```
demo/main.stet is a longer example. `samples.russian` and `samples.polish` are rules to start from.
They have the regular patterns and some common names, and don't know where a word is stressed, so
add lines for the names in your own data. Both end in their `[family]` section, so put the line
`[given]` before any given names that you add.

They list a few irregular surnames, such as Kania, Kozioł, Kwiecień, Marzec, Косой, Кравец and
Соловей. Any other irregular surname needs a line of its own, or it gets the regular endings without
a flag:
```text
if male Orzeł : Orła Orłowi Orła Orłem Orle Orle
```

The Polish rules read names of up to three parts. Three parts are two given names and a surname, or
a given name and two surnames, and either the given names or the surnames may come first.

Spelling can't always tell a Polish adjective from a noun (Czarna, Sarna). So the only women's
surnames that decline as adjectives are those in -ska, -cka, -dzka and -czna, and Biała, Cicha,
Czarna and Wesoła. Any other in -a declines as a noun, without a flag. For another adjective, add a
line like this to the end of `samples.polish`, which is in its `[family]` section:
```text
female Mała : Małej Małej Małą Małą Małej Mała
```

## What you pass
The cases are `nominative`, `genitive`, `dative`, `accusative`, `instrumental`, `locative` (Russian's
prepositional) and `vocative`. A `Person` needs only its `name`, and each other field overrides
inference.

| Field | Example | Meaning |
|-|-|-|
| `name` | `"Jan Gołąb"` | The name in the nominative. |
| `gender` | `:male` | Every part is declined under it, whatever the endings suggest. |
| `roles` | `[:given, :family]` | One for each part. A hyphenated name is one part, an initial is one, and a particle or a title is none. |
| `forms` | `Map.of_pairs([(:genitive, "Janka")])` | The person's own forms of the whole name. |
| `part_forms` | `[PartForm { part: "Gołąb", case: :genitive, form: "Gołębia" }]` | Their own forms of a word, or of several in a row. The rules decline the rest. |
| `fixed_parts` | `["Gołąb"]` | Words that they keep the same in every case. |

A supplied or fixed part may have spaces or invisible characters around it, but no punctuation.

A supplied form can show the gender. If the rules for a word's role change it for one gender and leave
it unchanged for the other, supplying that very changed form is sure evidence of the first, as with
Nowakowi for Nowak. A title that's supplied that way, as with drowi for dr, shows that gender. A word
that's read as a patronymic keeps its evidence, whatever form is supplied for it. A stated gender
still wins.

A particle is a listed word that comes before another. An initial is a single letter, or a word with
a dot after it. But a dot doesn't make an initial of a word that has four letters or more and scores
2 or 3 as a family name (see Writing rules), so Иванов.И.И. gives Иванову.И.И. Any other surname before
a dot is still an initial, as in Шмидт.О.Ю.

Unless a rule lists it as a whole name, a word is also one initial if:
- it's exactly two capitals, and the name has a lower-case letter somewhere, as in JK Kowalski; or
- it's made only of the Latin capitals I, V and X, as in Jan III Sobieski.

Any other word is declined as a name. Spelling can't always settle this, so JRR is declined, and so
is АС in a name that's all capitals, unless you put them in `fixed_parts`. The surname in Виктор АН
is taken for initials unless it's listed, as by the line `either Ан`. A title at the start, such as
г-н, is neither a name nor initials. See Titles, below.

`decline` fails only for a caller's mistake: a case that the rules lack, the wrong number of roles,
a part that isn't in the name or has two forms in one case, or a supplied form that has no word in
it, such as "" or " - ". That last is `Error.blank_form` for the whole name, and
`InvalidPart.blank_form` for a part. Only the forms for the wanted case have to have a word, and if
there's a form of the whole name, those of its parts aren't looked at.

## What you get
`:declined` has the `text`, the `gender` and `roles` if they were settled, and a `confidence`:
- `certain`: no rule was needed, as when the person supplied the form.
- `likely`: the gender was stated or shown by a title, or made no difference, or a sure rule gave it
  and nothing disagreed. The form is as good as the rules.
- `guessed`: the form depends on a gender that came from a `usually` rule, or went against one.

`:flagged` has the `text` as it was given, the `candidates` that a person could choose from, and a
`reason`:
- `conflicting_gender`: the parts or titles disagree, as in Иван Петрова or pani Kowalski.
- `unknown_gender`: no part says, as in Саша Шмидт.
- `unclear_roles`: several orders fit equally well, the surname may be a listed given name,
  `cautious` rules doubt the best order, or a title comes later in the name. State the roles, list the
  given names, or list fewer orders.
- `no_order`: no order has that many parts.
- `no_rule`: a word has no rule. A name is never half declined.

Doubt that doesn't change the form isn't flagged, so Саша Шевченко is declined. `answer.text()`
gives the text of either kind of answer.

## The short form
`decline_short` takes the same arguments as `decline`, and turns the given names and patronymics into
initials. Pass it the whole name, since the words that it shortens still show the gender and roles.
```stet
decline_short(rules, Person { name: "Шмидт Отто Юльевич" }, :dative).text()  // Шмидту О. Ю.
decline_short(rules, Person { name: "Шмидт Анна Петровна" }, :dative).text()  // Шмидт А. П.
```
A word's initial is its first letter, just as it's written, and a dot, unless one follows already.
Each half of a hyphenated name gets its own, so Анна-Мария Петрова gives А.-М. Петровой. The parts
stay in their order, and surnames, titles and particles are as in the full form. If no surname is
spelled out, as in Анна Петровна or Иван П., nothing is shortened.

An initial or a numeral stays as it was written, so Jan III Sobieski gives J. III Sobieskiemu. What
a person supplies is never shortened: a form of their whole name comes back whole, and a supplied or
fixed word is written as they said. So leave out the supplied forms of any words that you want as
initials.

**Flags.** A name that's flagged in the full form is flagged for the same reason. Any other is flagged
`unclear_roles` if it's in doubt which words to shorten, as in Leon Kozioł, or in Иван Петрович,
which may have no surname. Unless its roles are stated, so is a name that would have a word shortened
as a patronymic, though no patronymic rule matches it, as in Анна Иванова (Петрова). Shortening needs
the roles, so these can happen in the nominative too, and so can `no_order`. A flag's candidates are
short forms, and its text is the name as it was given.

**Confidence.** It's the full form's, except that `certain` becomes `likely` if a word was shortened.

**Limits.**
- A surname that's misread as a given name is shortened, without a flag. Oliwia Marek gives Oliwii M.
  Listing Oliwia gets it flagged, and stating the roles gives O. Marek.
- A given name that's misread as a surname stays spelled out, as Izaak does in Jan Izaak Nowak.
- More names are flagged than in the full form, unless their given names are listed or their roles
  are stated. Jan Leon Nowak is, since Leon could be a given name or a surname.
- The short nominative of Иоганн Себастьян Бах needs its roles stated, since the Russian rules have no
  order with two given names.

## Titles
A name's titles are the listed parts at its very start, however many, ignoring capitals. They have no
role, and the rest of the name is read as if they weren't there. A name may be all titles. In the
dative, Pan Nowak gives Panu Nowakowi, and Г-н Иванов gives Г-ну Иванову.

The starter rules list these:

| | Polish | Russian |
|-|-|-|
| A man's | pan, ksiądz, szanowny | господин, г-н, гражданин |
| A woman's | pani, szanowna | госпожа, г-жа, гражданка |
| Anyone's | profesor, doktor, dr, mgr, prof, hab, inż, ks | доктор, профессор, гр, тов, проф |

To add others, put a `[title]` section after the rest of your rules:
```text
[title]
male      kolega : kolegi koledze kolegę kolegą koledze kolego
if male   prezes : prezesa prezesowi prezesa prezesem prezesie prezesie
if female prezes : fixed
```
A plain `male` or `female` line shows that gender, and an `if` or `either` line shows none. A title
needs forms or `fixed`, and can't be an ending, say `usually`, or share its heading with a role. It
may have hyphens, and then each form has as many. A hyphen matches any one dash with nothing else
around it, so the letters of г-н aren't initials at the start of a name, and those of Г.-Н. are.

**Forms.** A title is declined under the same gender as the name, and keeps its capitals and its
dash. A title of one word that would be an initial, as in dr. Jan Nowak or DR Kowalski, stays as
written. You can supply or fix a title like any part. In all these cases it still shows its gender.

**Gender.** If none is stated, a title's gender counts as if it had been, so pani Iga Świątek is
declined though Iga Świątek is flagged. But if two titles disagree, or a word surely shows the other
gender in an order that's still tried, the name is flagged `conflicting_gender`, unless both genders
give the whole name the same form. A stated gender wins over a title's, and if the title has no form
for it, the name is flagged `no_rule`. A title that shows no gender can still make it matter, so
dr Sikora is flagged though Sikora isn't.

**Roles.** Stated roles belong to the name's last parts, which are then never titles, and any parts
before those have to be titles. A listed title later in the name may be a surname, as in Jan Ksiądz.
If it needs a rule and no roles are stated, the name is flagged `unclear_roles`.

**Limits.** Either of these can give a wrong form without a flag:
- An unlisted title is read as a name, so list the titles that your data has.
- A surname that's spelled like a title is taken for one if it comes first, even if it's supplied or
  fixed. Ksiądz Jan gives Księdzu Janowi, unless you state the roles `family`, `given`.

## Writing rules
```text
cases genitive dative            # Each rule gives its forms in this order.
order given family               # The orders that names may come in.
order family given
cautious                         # Optional. Flags more names whose roles are in doubt.
particles фон де Бонч            # Words that never change, and take no place in an order.

[given]                          # Or [patronymic], [family], or several: [given family].
male           Иван Никита       # Known names, which decline by their endings.
either         Саша
male           Лев    : Льва Льву
usually female -а
if either      -а     : -ы -е
if either      -(ш)а  : -и -е    # Letters in brackets have to be there, and stay.
if male        -(н|г) : -а -у

[family]
male           -(ов|ин)  : -а -у
female         -(ов|ин)а : -ой -ой
if male        -(т|к)    : -а -у
if female      -(т|к)    : fixed # It never changes.
either         -енко     : fixed
```
A rule has a gender (`male`, `female` or `either`), whole names or endings, and perhaps forms. An
ending's form replaces the letters outside its brackets, and `-` alone is the empty ending. How a
rule begins says what a match proves:

| It begins with | A match is |
|-|-|
| just the gender | sure evidence of that gender and role |
| `usually` | a tendency, which gives way to sure evidence from another word |
| `if` | no evidence of gender. It only says how the word declines. |

A word takes its evidence, and separately its form, from the most specific rule that has one: a
whole name, or else the longest ending that's shorter than the word. The order of the rules doesn't
matter, and `Rules.parse` refuses two that contradict each other, giving the line. Matching ignores
capitals and stress marks, and each half of a hyphenated name is matched by itself. An accent that
makes a Latin letter of its own, as in ó or á, isn't a stress mark.

People type U+0060 (a backtick), U+00B4, U+2018 and U+2032 for an apostrophe or a stress mark. Between
two letters, these never split a word. They stay in the text, and matching ignores them, as it does a
soft hyphen. Elsewhere they're punctuation. The apostrophes ', ’ and ʼ don't split a word either, but
any other mark between letters does, and each half is then declined.

No ending matches a word that has both Latin and Cyrillic letters, such as Петрóва with a Latin ó.
Where it needs a rule, the name is flagged `no_rule`. You can still supply the word, fix it, or list
it whole with its forms.

The roles come from the order that fits best. A part scores 3 as a sure whole name, 2 for a sure
ending, and 1 for any other rule in that role. A name in an order that the rules don't list is read
as the listed order that fits best, so its form can be wrong without a flag. List every order that
your data has, or state the roles. A form can also be wrong if the family name is the only listed
given name in it, as in Oliwia Nikola Marek. And an unlisted given name that ends like a surname can
be taken for one, as in Василина Коваль. So list the given names that your data has. An initial may be
read as the surname, so A. Marek is a man called Marek. For Ms Marek, state her gender.

A part that every best order reads as the surname is also tried as a given name, if all its words are
listed as such. The name is flagged if that changes the form that was asked for, full or short, as it
does for Георгий Роман. Stated roles rule this out. So does a spelled-out patronymic, as in Роман Иван
Петрович, unless the rules are `cautious`.

In a name of three parts, the best order can make a part a given name just because of where it
stands, as with Wróbel in Wróbel Jan Izaak. Rules with the line `cautious`, as the Polish ones have,
also try each part in the role that it looks like, and flag the name if that changes its form. A
part looks like a given name if all of its words are listed as such. Otherwise it looks like a family
name if it would show a gender as one, or scores more as one, or if another part leans further toward
a given name.

Unless the gender or the roles are stated, or a title shows the gender, `cautious` rules also flag a
name whose words surely disagree about gender in any of the listed orders, if that changes its form.
So Anna Kowalski Lech isn't taken for a man called Lech, and Anna Maria Marek needs her gender stated.

## What's proved
These hold for any rules and any name, in every call that returns. They're about `decline`, apart
from those under "The short form".

They say that an answer follows your rules, and not that it's good Russian or Polish. Nor is it proved
that the order which fits best has the true roles. Unless you state them, a given name can be declined
as a surname, and a surname cut to an initial, as `likely` and without a flag. That can happen even
if the given name is listed: Марина Анна Петровна is read as a woman whose surname is Марина.

Below, a *reading* is one of the orders that are tried, with a gender. That's the stated gender, or
else any that the titles and words don't rule out in that order.

**Your own forms**
- A person's own form of their whole name is returned exactly, as `certain`, if it has a word.
- Without one, a form that's supplied for a part takes the place of that part's words wherever they
  stand, and of no others. A fixed part stays as it is, and a part that isn't in the name is refused.
  If the name is declined, it has each form that was supplied for that case.
- A form with no word in it never takes the place of the name or of a part. If it would, the call
  fails.

**The text**
- Splitting a name loses, adds and moves no text. A declined name is each word's form with the text
  between the words put back, except between the words of one supplied form.
- An initial or a particle that isn't in a title stays as it is, unless the person supplies a form
  for it.
- No ending matches a word that mixes Latin and Cyrillic letters. If such a word needs a rule, and
  none gives it forms as a whole name, the name is flagged `no_rule`, unless `no_order` or a title
  gives another reason.
- A name in the nominative is unchanged, unless the person supplies forms.
- A flagged name comes back exactly as it was given.

**Gender**
- A form that the rules give declines all of its words, titles included, under one gender, which is
  the stated one if there is one.
- With no gender stated, the rules give that same form for each gender that the words or titles point
  to, and for both if they point to neither. A `usually` rule counts unless a sure one or a title goes
  against it. So a name that points to both genders, in an order that's tried, is flagged if their
  forms differ.
- If a word or a title is supplied in the form that the rules give one gender, where they leave it
  unchanged for the other, the rest is declined under the first or flagged, unless a gender is stated.
  For the later words of a longer part, and for an abbreviated title, that's only tested.
- With `cautious` rules, a conflict of sure rules that changes the form is flagged in whichever of
  the listed orders it arises, unless the person gives their gender, roles or whole form, or their
  titles show one gender.

**Titles**
- The words after the titles are split into the same parts, initials and particles as they would be
  alone, and the titles take no role. That they then get the same forms is only tested.
- If a name is declined under its title's gender, stating that gender gives the same text and
  confidence.
- With no gender stated, a declined answer never names a gender that goes against a title. If a title
  disagrees with another, or with a sure word in an order that's tried, and that changes the form,
  the name is flagged `conflicting_gender`.
- A later title that needs a rule gets the name flagged, unless roles or a whole form are given.
- A name with no listed title in it is read just as it would be if the rules had no titles.

**Roles**
- Stated roles are the only ones tried. Otherwise the listed orders with the best score are tried. In
  a tie, an order is dropped if its sure words disagree, with each other or with a gender that's stated
  or shown by a title, and another order's don't. A name that's all titles has just the empty order.
- If they all have a listed given name as the surname, each that has no spelled-out patronymic is also
  tried with that part as a given name, where that changes its form. Only `cautious` rules try any
  others.
- `cautious` only ever turns a form into a flag. If a name is declined with that line, it gets the
  same text without it.

**The answer**
- Without a form of the whole name, an answer is `certain` exactly when the name has words and none
  of them needs a rule. Its text is then the name with just the supplied forms put in.
- Any other name is declined exactly when it has readings, they all give the same form, and no later
  title gets it flagged. The answer names a gender, or roles, exactly when the readings agree on that.
- It's `guessed` exactly when the form depends on an unsure gender. A gender is sure if it's stated or
  shown by a title, or if a sure rule gives it and no word goes against it.
- A flag's candidates are the forms that its readings have, all of them and no others, so the right
  form may not be among them. Its reason is as described above, and it never asks about a gender or
  roles that were stated.
- Apart from a supplied form or part that can't be used, `decline` only fails for the wrong number of
  roles, or for a case that the rules lack and a word needs.

**The short form**
- `decline_short` fails just when `decline` does. A person's own form of their whole name gets the
  same answer. Without one, a declined name has each form that was supplied for a part in that case.
- A declined short form is the full form word for word, except that a word that's read as a given name
  or a patronymic becomes its initial, if a surname is spelled out. A word that's read as a surname, a
  title, a particle or an initial, or that was supplied or fixed, is just as in the full form.
- If it's declined with no word shortened, it's the full form's answer. With a word shortened, it's
  `guessed` if the full form was, and `likely` if not.
- A name that's flagged in the full form is flagged for the same reason.
- Any other is flagged if the orders that are tried would shorten different words, or would if a
  surname were tried as a listed given name, as above. It may also be flagged if it has no order, a
  later title or a patronymic that no rule matches, but never if its roles are stated.
- Unless roles are stated, a declined short form has no word shortened as a patronymic that no
  patronymic rule matches.
- A flagged name comes back exactly as it was given. Its candidates are the short forms that its
  readings have, all of them and no others.

### Where the proofs stop
They take these as given:
- where each word begins and ends, and whether a dot follows it;
- a word's letters, their capitals and alphabets, and which is its first;
- which words make up one part, and which parts are titles;
- what the rules say about each word or title, and how an ending is put on its stem;
- whether a supplied form is blank, or is the regular one.

So these are only tested:

| What | How |
|-|-|
| That a space, a dash or a dot is never inside a word, where an ending could replace it | Every Unicode character beside one, and generated names with the sample rules |
| That a mark which is typed for an apostrophe never splits a word | Each of the four beside every letter in Unicode, and between any two letters of a few names |
| Ignoring capitals and stress marks, and keeping a word's stem and capitals | Examples, every capital in Unicode, and both stress marks on the Cyrillic vowels |
| Reading rules, counting a repeated order once, and finding a word's most specific rule | Examples, and generated rules against a plain model |
| Grouping words into parts, and which orders `cautious` adds | A plain model of the whole answer, on every name of up to three words from a small vocabulary, with initials, numerals, particles, mixed alphabets and supplied forms |
| Finding titles, with and without stated roles, and keeping their capitals, dashes and abbreviations | Examples, every dash in Unicode, generated names, and the plain model on short names with titles |
| That a title changes the rest of a name only by its gender | Every short name from a small vocabulary, with and without titles, in both languages |
| Which words are two capitals or a numeral, and whether a name has a lower-case letter | Every word of two or three letters from a small alphabet, in three encodings |
| Which words mix alphabets | Every Latin and Cyrillic letter in Unicode, in each place in a word |
| Whether a word has a dot after it, and has the four letters that a surname then needs | Every invisible character before one, a few in every place in a name, and surnames in every place |
| Which forms are blank | Every Unicode character, and generated runs of spaces and marks |
| That a supplied part is only refused if it's missing, has punctuation around it, contradicts another or has a blank form | Examples, every invisible character around a part, and a plain model on every pair of short parts |
| That a word which is supplied in its regular form still shows its gender | Each part of names from a small vocabulary, in every case |
| That a form which only one gender has shows that gender in a longer part too, and that a supplied patronymic keeps its evidence | Each word of names from a small vocabulary, in five cases, and the plain model |
| A word's first letter, and which other orders are added for a short form | Examples, generated names, and the plain model, in the dative |
| That `cautious` only ever turns a short form into a flag | Every Polish name of up to three words from a small vocabulary |
| That a listed Russian given name gets the form of its true role, or a flag | Every listed man's and woman's name, before and after eight surnames, with its gender stated |
| The sample rules | Examples, and both spellings of each Russian rule with ё |
| That a Polish surname has one form before and after the given names | Every name of up to three parts from a small vocabulary, and with each particle, and with titles, and in the short form |

That no call panics isn't proved. Indexes are checked at run time, and tests try generated names.
