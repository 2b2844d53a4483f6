# Starter rules for Russian. The locative is the prepositional case.

cases genitive dative accusative instrumental locative

order given
order patronymic
order family
order given family
order family given
order given patronymic
order given patronymic family
order family given patronymic

particles аль ван да де дель дер ди дю ибн ла ле фон эль Бонч

[title]
male      господин  : господина господину господина господином господине
male      г-н       : г-на г-ну г-на г-ном г-не
male      гражданин : гражданина гражданину гражданина гражданином гражданине
female    госпожа   : госпожи госпоже госпожу госпожой госпоже
female    г-жа      : г-жи г-же г-жу г-жой г-же
female    гражданка : гражданки гражданке гражданку гражданкой гражданке

if either доктор    : доктора доктору доктора доктором докторе
if either профессор : профессора профессору профессора профессором профессоре
if either гр тов проф : fixed

# Names that decline as ordinary nouns do.
[given family]
if male   -(б|в|г|д|з|к|л|м|н|п|р|с|т|ф|х) : -а -у -а -ом -е
if male   -(ж|ц|ч|ш|щ)                     : -а -у -а -ем -е
if male   -й -ь                            : -я -ю -я -ем -е
if male   -(и)й                            : -я -ю -я -ем -и
if female -(б|в|г|д|ж|з|й|к|л|м|н|п|р|с|т|ф|х|ц|ч|ш|щ|ь) : fixed
if either -а                               : -ы -е -у -ой -е
if either -(г|к|х)а                        : -и -е -у -ой -е
if either -(ж|ч|ш|щ)а                      : -и -е -у -ей -е
if either -(ц)а                            : -ы -е -у -ей -е
if either -я                               : -и -е -ю -ей -е
if either -(и)я                            : -и -и -ю -ей -и
if either -(е|ё|и|о|у|ы|э|ю) -(и|у)а       : fixed

# Irregular surnames. They're here so that Рустам Кравец has one form, whichever word is the surname.
if male   Косой                            : Косого Косому Косого Косым Косом
if male   Кравец                           : Кравца Кравцу Кравца Кравцом Кравце
if male   Соловей                          : Соловья Соловью Соловья Соловьём Соловье

[given]
usually male   -(б|в|г|д|ж|з|й|к|л|м|н|п|р|с|т|ф|х|ц|ч|ш|щ)
usually female -а -я

male Александр Алексей Анатолий Андрей Антон Аркадий Артём Артем Артур Борис Вадим Валентин Валерий
male Василий Виктор Виталий Владимир Владислав Вячеслав Геннадий Георгий Глеб Григорий Даниил Денис
male Дмитрий Евгений Егор Иван Игорь Кирилл Константин Леонид Максим Матвей Михаил Николай Олег Роман
male Руслан Семён Семен Сергей Станислав Степан Тимофей Тимур Фёдор Федор Эдуард Юрий Яков Ярослав
male Вениамин Густав Мартин Данила Никита Савва Фома Лука Кузьма
male Боря Ваня Вася Витя Вова Володя Гриша Дима Коля Костя Лёша Леша Миша Паша Петя Серёжа Сережа
male Федя Юра
male Илья  : Ильи Илье Илью Ильёй Илье
male Лев   : Льва Льву Льва Львом Льве
male Павел : Павла Павлу Павла Павлом Павле
male Пётр  : Петра Петру Петра Петром Петре
male Петр  : Петра Петру Петра Петром Петре

female Александра Алёна Алена Алла Анастасия Анна Валерия Варвара Вера Вероника Виктория Дарья Евгения
female Екатерина Елена Елизавета Зоя Ксения Лариса Лидия Людмила Маргарита Мария Надежда Наталия
female Наталья Оксана Ольга Светлана София Софья Тамара Татьяна Юлия Яна
female Аня Даша Катя Лена Маша Настя Наташа Оля Света Таня Юля
# These would otherwise pass for family names in -ина.
female Аделина Алевтина Алина Альбина Амина Ангелина Антонина Арина Валентина Галина Дарина Дина Зарина
female Зина Ирина Карина Каролина Кристина Мадина Марина Нина Полина Регина Сабина Фаина Эвелина Элина
female Ия     : Ии Ии Ию Ией Ии
female Любовь : Любови Любови Любовь Любовью Любови
female Жаклин Ингрид Кармен Кэтрин Маргарет Николь Элизабет

either Валя Женя Саша Слава Шура Мишель

[patronymic]
male      -(ович|евич)          : -а -у -а -ем -е
male      -(ич)                 : -а -у -а -ом -е
# Any other word in -ич could as well be a family name, such as Бабич.
male      Ильич Кузьмич Лукич Никитич Саввич Фомич
if male   Никитич               : Никитича Никитичу Никитича Никитичем Никитиче
if male   Саввич                : Саввича Саввичу Саввича Саввичем Саввиче
female    -(овн|евн|ичн)а       : -ы -е -у -ой -е
# These two only matter when a stated gender goes against the patronymic.
if male   -(овн|евн|ичн)а       : -ы -е -у -ой -е
if female -ич                   : fixed

[family]
male      -(ов|ев|ёв|ин|ын)     : -а -у -а -ым -е
female    -(ов|ев|ёв|ин|ын)а    : -ой -ой -у -ой -ой

# Adjectives.
male      -(г|к|х)ий            : -ого -ому -ого -им -ом
if male   -(ж|ч|ш|щ|н)ий        : -его -ему -его -им -ем
male      -ый                   : -ого -ому -ого -ым -ом
male      -(г|к|х|ж|ш)ой        : -ого -ому -ого -им -ом
male      -(в|д|н|т)ой          : -ого -ому -ого -ым -ом
female    -ая                   : -ой -ой -ую -ой -ой
female    -(ж|ч|ш|щ)ая          : -ей -ей -ую -ей -ей
female    -яя                   : -ей -ей -юю -ей -ей

# Names that never change.
either    -ых -(г|к|х|ж|ч|ш)их  : fixed
either    -енко -дзе -швили     : fixed
either    Дега Дюма Золя Ферма  : fixed

either    -ич -(ч|щ|н)ук -юк

# Foreign names that only look Russian.
either    Грин Дарвин Чаплин
if male   Грин                  : Грина Грину Грина Грином Грине
if male   Дарвин                : Дарвина Дарвину Дарвина Дарвином Дарвине
if male   Чаплин                : Чаплина Чаплину Чаплина Чаплином Чаплине
