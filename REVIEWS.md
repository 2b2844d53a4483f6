# Reviews

## 2027-01-09, at adf6911
I called `decline` and `decline_short` from a throwaway program, with the starter rules. I tried:
- a few hundred real and odd names by hand, with titles, particles, brackets and supplied forms;
- the listed given names with about 50 surnames, in each order, against the answer with stated roles;
- rule 7 of NOTES.md on 46 words, in four cases and both forms (7.9 million names), and rule 11 on
  short names with six titles. Both held;
- 600,000 random names, with no panic. Names of 300,000 words and rules of 200,000 lines each took
  under 2 s.

Every answer below is in the dative, with nothing stated and no flag, unless it says otherwise.

### Bugs
**1. A listed Russian given name is declined as a surname, and the real surname is cut to an initial.**

| Name | Right answer | `decline` gives | `decline_short` gives |
|-|-|-|-|
| Георгий Роман | Георгию Роману | Георгому Роману | Георгому Р. |
| Ирина Роман, with female stated | Ирине Роман | Ириной Роман | Ириной Р. |
| Роман Ирина, with female stated | Роман Ирине | Роман Ириной | Р. Ириной |
| Ирина Мишель | Ирине Мишель | Ириной Мишель | Ириной М. |
| Константин Роман, instrumental | Константином Романом | Константиным Романом | Константиным Р. |

All are `likely`. Each should get the right answer, or a flag as Ольга Мишель does. Stating the roles
gives the right answer. These do follow README.md's scores, but none of its limits covers them: the
order is listed, and so is the given name, which is the remedy that it offers. The starter rules even
say that they list Ирина so that it won't pass for a surname. The short forms also go against the
ticket's "My surname and my titles are written in the short form just as they are in the full one".

Before Роман, with the gender stated, 38 of the 168 listed men's and women's names are read as the
surname, such as Екатерина, Марина, Галина, Яков and Валентин. Борис, Лука and Кузьма do the same as
surnames. With nothing stated, Ирина Роман is flagged `conflicting_gender`, but neither candidate is
right, and answering the flag with her gender gives the wrong form above. Names with a patronymic
came out right.

**2. An apostrophe that's typed as a backtick or as ´ gets an ending in the middle of the word.**

| Name | Right answer | `decline` gives | `decline_short` gives |
|-|-|-|-|
| ``Лук`янов`` | ``Лук`янову`` | ``Луку`янову`` | ``Л.`янову`` |
| ``Лук`ян Петрович`` | ``Лук`яну Петровичу`` | ``Луку`яну Петровичу`` | ``Луку`я. П.`` |
| ``Дем`яненко``, with male stated | ``Дем`яненко`` | ``Дему`яненко`` | ``Д.`яненко`` |

All are `likely`, and U+00B4 and U+2018 do the same to Лук´ян Петрович and Лук‘янов. Each should get
the right answer or a flag. Ukrainian names are often typed this way, Лук'янов comes out right with
', ’ or ʼ, and no document says that only those count. Beside a given name such as Иван, these surnames
were flagged.

### Known gaps that could hurt, for the owner to decide
README.md or NOTES.md allows each of these. They're `likely` unless marked.
1. **A short nominative shortens a surname that it takes for a patronymic, though no patronymic rule
   matches it.** "Иван Петров младший" gives "И. П. младший", and "Анна Иванова (Петрова)" gives
   "А. И. (Петрова)". Both are flagged `no_rule` in the dative. A last particle goes the same way, so
   "Шмидт Иван фон" gives "Шмидт И. ф.". Signature lines are in the nominative. Should these be flagged?
2. **An unlisted given name can swap places with the surname.** Василина Коваль gives "Василиной
   Коваль" and "Василиной К.". Oliwia Marek gives "Oliwii Markowi", as a man, and "Oliwii M.".
3. **An unlisted title is shortened.** Pani Prezes Nowak gives "Pani P. Nowak" in the genitive, and
   гр-ка Иванова gives "г.-к. Ивановой" (`guessed`).
4. **Two initials without dots can lose one.** The short form of ИВАНОВ АС is "ИВАНОВУ А.", which
   looks right, unlike the full "ИВАНОВУ АСУ". Иванова ИЯ gives "Ивановой И.", since Ия is listed.
5. **A surname that's spelled like a particle isn't declined when it comes first.** Ван Иван Петрович
   gives "Ван Ивану Петровичу". Stating its three roles fails with `wrong_role_count`.
6. **A two-letter name before a full stop isn't declined.** "Петров Ян." gives "Петрову Ян.".
7. **The starter rules misspell some surnames.**
   - A surname that's no longer than its ending misses that rule. The genitives of Анна Ха and Иван Ча
     are "Анны Хы" and "Ивана Чы".
   - Иван Рябой gives "Рябою" for Рябому, Анна Сова gives "Совой" for Сове, and Владимир Кара-Мурза
     gives "Каре-Мурзе" for Кара-Мурзе.
   - Anna Kluska gives "Kluskiej" for Klusce, and Anna Sosna gives "Sosnie" for Sośnie.
