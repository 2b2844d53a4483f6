# Reviews

## 2027-01-09, at adf6911
I called `decline` and `decline_short` from a throwaway program, with the starter rules. I tried:
- a few hundred real and odd names by hand, with titles, particles, brackets and supplied forms;
- the listed given names with about 50 surnames, in each order, against the answer with stated roles;
- rule 7 of NOTES.md on 46 words, in four cases and both forms (7.9 million names), and rule 11 on
  short names with six titles. Both held;
- 600,000 random names, with no panic. Names of 300,000 words and rules of 200,000 lines each took
  under 2 s.

Every answer below is in the dative, with nothing stated and no flag, unless it says otherwise.

### Bugs
**1. A listed Russian given name is declined as a surname, and the real surname is cut to an initial.**

| Name | Right answer | `decline` gives | `decline_short` gives |
|-|-|-|-|
| Георгий Роман | Георгию Роману | Георгому Роману | Георгому Р. |
| Ирина Роман, with female stated | Ирине Роман | Ириной Роман | Ириной Р. |
| Роман Ирина, with female stated | Роман Ирине | Роман Ириной | Р. Ириной |
| Ирина Мишель | Ирине Мишель | Ириной Мишель | Ириной М. |
| Константин Роман, instrumental | Константином Романом | Константиным Романом | Константиным Р. |

All are `likely`. Each should get the right answer, or a flag as Ольга Мишель does. Stating the roles
gives the right answer. These do follow README.md's scores, but none of its limits covers them: the
order is listed, and so is the given name, which is the remedy that it offers. The starter rules even
say that they list Ирина so that it won't pass for a surname. The short forms also go against the
ticket's "My surname and my titles are written in the short form just as they are in the full one".

Before Роман, with the gender stated, 38 of the 168 listed men's and women's names are read as the
surname, such as Екатерина, Марина, Галина, Яков and Валентин. Борис, Лука and Кузьма do the same as
surnames. With nothing stated, Ирина Роман is flagged `conflicting_gender`, but neither candidate is
right, and answering the flag with her gender gives the wrong form above. Names with a patronymic
came out right.

**2. An apostrophe that's typed as a backtick or as ´ gets an ending in the middle of the word.**

| Name | Right answer | `decline` gives | `decline_short` gives |
|-|-|-|-|
| ``Лук`янов`` | ``Лук`янову`` | ``Луку`янову`` | ``Л.`янову`` |
| ``Лук`ян Петрович`` | ``Лук`яну Петровичу`` | ``Луку`яну Петровичу`` | ``Луку`я. П.`` |
| ``Дем`яненко``, with male stated | ``Дем`яненко`` | ``Дему`яненко`` | ``Д.`яненко`` |

All are `likely`, and U+00B4 and U+2018 do the same to Лук´ян Петрович and Лук‘янов. Each should get
the right answer or a flag. Ukrainian names are often typed this way, Лук'янов comes out right with
', ’ or ʼ, and no document says that only those count. Beside a given name such as Иван, these surnames
were flagged.

### Known gaps that could hurt, for the owner to decide
README.md or NOTES.md allows each of these. They're `likely` unless marked.
1. **A short nominative shortens a surname that it takes for a patronymic, though no patronymic rule
   matches it.** "Иван Петров младший" gives "И. П. младший", and "Анна Иванова (Петрова)" gives
   "А. И. (Петрова)". Both are flagged `no_rule` in the dative. A last particle goes the same way, so
   "Шмидт Иван фон" gives "Шмидт И. ф.". Signature lines are in the nominative. Should these be flagged?
2. **An unlisted given name can swap places with the surname.** Василина Коваль gives "Василиной
   Коваль" and "Василиной К.". Oliwia Marek gives "Oliwii Markowi", as a man, and "Oliwii M.".
3. **An unlisted title is shortened.** Pani Prezes Nowak gives "Pani P. Nowak" in the genitive, and
   гр-ка Иванова gives "г.-к. Ивановой" (`guessed`).
4. **Two initials without dots can lose one.** The short form of ИВАНОВ АС is "ИВАНОВУ А.", which
   looks right, unlike the full "ИВАНОВУ АСУ". Иванова ИЯ gives "Ивановой И.", since Ия is listed.
5. **A surname that's spelled like a particle isn't declined when it comes first.** Ван Иван Петрович
   gives "Ван Ивану Петровичу". Stating its three roles fails with `wrong_role_count`.
6. **A two-letter name before a full stop isn't declined.** "Петров Ян." gives "Петрову Ян.".
7. **The starter rules misspell some surnames.**
   - A surname that's no longer than its ending misses that rule. The genitives of Анна Ха and Иван Ча
     are "Анны Хы" and "Ивана Чы".
   - Иван Рябой gives "Рябою" for Рябому, Анна Сова gives "Совой" for Сове, and Владимир Кара-Мурза
     gives "Каре-Мурзе" for Кара-Мурзе.
   - Anna Kluska gives "Kluskiej" for Klusce, and Anna Sosna gives "Sosnie" for Sośnie.

## 2027-01-09, at a07b735
This looked where the review above didn't. No code has changed since, so its two bugs still stand. I
called `decline` and `decline_short` from a throwaway program, and tried:
- about 600 names by hand, with supplied forms, suffixes, abbreviations, stray dots and dashes, and
  stated roles beside titles;
- the listed given names with titles, patronymics, second given names and double surnames, against
  the answer with stated roles (700,000 calls in each form). The only unflagged differences were the
  surnames Ильич and Фомич, which are read as patronymics;
- rule 7 of NOTES.md with hyphenated parts, initials, titles and a stated gender (1.6 million names).
  It held in the full form. In the short form it only failed with the word Van (gap 8);
- the Russian rules with CR LF, a byte order mark, tabs, decomposed letters, and their lines shuffled
  or repeated. All gave the same answers. README.md's added lines work, and so does its first example
  from another project;
- 200,000 titles, hyphens or accents in a name, and 3,000 supplied parts. Each took under 1 s.

Every answer below is in the dative, with the starter rules, nothing stated and no flag, unless it
says otherwise.

### Bugs
**1. When one word is supplied in a man's form, the rest of the name can be declined as a woman's.**

| Name | Supplied in `part_forms` | Right answer | `decline` gives |
|-|-|-|-|
| Шамиль Щербина | Шамилю for Шамиль | Шамилю Щербине | Шамилю Щербиной (`likely`) |
| Тарас Щербина | Тарасу for Тарас | Тарасу Щербине | Тарасу Щербиной (`guessed`) |
| Ilja Nowak-Lis | Nowakowi for Nowak | Ilji Nowakowi-Lisowi | Ilji Nowakowi-Lis (`guessed`) |
| profesor Nikita Nowak | Nowakowi for Nowak | profesorowi Nikicie Nowakowi | profesor Nikicie Nowakowi (`guessed`) |
| dr Nikita Nowak | drowi for dr | drowi Nikicie Nowakowi | drowi Nikicie Nowak (`guessed`) |

Each answer says female, and `decline_short` mixes the genders in the same way. Each should get the
right answer or a flag. The supplied form is the very one that the rules give a man, and for a woman
they leave that word unchanged. So the result is right for nobody. SPEC.md says "All parts of a name
are declined under the same gender", and rules 3 and 12 of NOTES.md make no exception for a supplied
word. NOTES.md does say that such a word "is evidence as usual", but not that the genders may then mix.

A user gets here by correcting a wrong answer. Тарас Щербина gives "Тарас Щербиной", and he supplies
the form of the word that wasn't declined. Stating male gives the right answer.

### Known gaps that could hurt, for the owner to decide
README.md or NOTES.md allows each of these. They're `likely` unless marked.
1. **A dot after a surname stops it being declined, and the answer can be `certain`.** "Иванов.И.И."
   and "Kowalski. J." come back unchanged and `certain`. "Иванов. Иван Иванович" gives
   "Иванов. Ивану Ивановичу", even with its gender and roles stated.
2. **A suffix or a last particle can take the surname's role away, though the given name is listed.**
   "Марина Иванова мл." gives "Мариной Иванове мл.", and "Георгий Петров мл." gives
   "Георгому Петрову мл.". The short nominative of Константин Петров II is "Константин П. II", and
   that of "Бисмарк О. фон" is "Б. О. фон".
3. **Stating the same two roles for a whole list turns a listed title into a name.** With `given`,
   `family`, Pani Nowak gives "Paniemu Nowakowi", as a man (`guessed`). With `family`, `given`,
   госпожа Иванова gives "госпоже Иванове" and "госпоже И.". Both are right with no roles stated.
4. **An unlisted Russian given name in -ь shows no gender, so a misleading surname decides it.**
   Рахиль Левин gives "Рахилю Левину", as a man, and Шамиль Щербина gives "Шамиль Щербиной", as a woman.
5. **A form that's supplied for one case is no warning in the others.** With README.md's genitive
   Gołębia supplied, Jan Gołąb still gives "Janowi Gołąbowi", for Gołębiowi.
6. **Abbreviations get endings.** "Иванов Ал-др Петрович" gives "Иванову Алу-дру Петровичу", and
   "Иванов Алекс." gives "Иванову Алексу.". Jan Nowak MBA gives "Janowi Nowakowi MBIE".
7. **A surname that's joined to a listed given name is declined as a given name.** "Иванова - Анна"
   gives "Иванове - Анне". With female stated, Эльвира Иванова-Роман gives "Эльвире Иванове-Роман"
   and "Эльвире И.-Р.".
8. **A Polish short form can cut a surname that stands beside Hugo or a last particle.** With male
   stated, Hugo Kołłątaj gives "Hugo K.", since Hugo is only listed as a surname. Van Marek gives
   "Van Markowi", but Marek Van gives "M. Van", which goes against rule 7 if Van is the given name.
9. **The Polish starter rules misspell some regular names.** The genitives of Szymon Hołownia and
   Jan Żmija have "Hołownii" for Hołowni, and "Żmiji" for Żmii. Jan Bek gives "Janowi Bkowi".
