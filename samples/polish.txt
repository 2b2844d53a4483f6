# Starter rules for Polish.

cases genitive dative accusative instrumental locative vocative

order given
order family
order given family
order family given
order given given family
order family given given
order given family family
order family family given
cautious

particles da de der di du van vel von

[title]
male      pan      : pana panu pana panem panu panie
male      ksiądz   : księdza księdzu księdza księdzem księdzu księże
male      szanowny : szanownego szanownemu szanownego szanownym szanownym szanowny
female    pani     : pani pani panią panią pani pani
female    szanowna : szanownej szanownej szanowną szanowną szanownej szanowna

if male   profesor : profesora profesorowi profesora profesorem profesorze profesorze
if male   doktor   : doktora doktorowi doktora doktorem doktorze doktorze
if male   dr       : dra drowi dra drem drze drze
if male   mgr      : mgra mgrowi mgra mgrem mgrze mgrze
if female profesor doktor dr mgr : fixed
if either prof hab inż ks        : fixed

[given family]
# A particle at the end, as in "Beethoven, Ludwig van", is read as a name, so it needs a rule too.
if either da de der di du van vel von : fixed

# Nouns that end in a consonant decline for men alone.
if male   -(b|f|m|n|p|s|v|w|z)      : -a -owi -a -em -ie -ie
if male   -(c|cz|dz|h|j|l|rz|sz|ż)  : -a -owi -a -em -u -u
if male   -(g|k)                    : -a -owi -a -iem -u -u
if male   -(d)                      : -a -owi -a -em -zie -zie
if male   -(r)                      : -a -owi -a -em -ze -ze
if male   -t                        : -ta -towi -ta -tem -cie -cie
if male   -st                       : -sta -stowi -sta -stem -ście -ście
if male   -ł                        : -ła -łowi -ła -łem -le -le
if male   -ć                        : -cia -ciowi -cia -ciem -ciu -ciu
if male   -ń                        : -nia -niowi -nia -niem -niu -niu
if male   -ś                        : -sia -siowi -sia -siem -siu -siu
if male   -ź                        : -zia -ziowi -zia -ziem -ziu -ziu
if male   -ek                       : -ka -kowi -ka -kiem -ku -ku
if male   -ciek                     : -ćka -ćkowi -ćka -ćkiem -ćku -ćku
if male   -niek                     : -ńka -ńkowi -ńka -ńkiem -ńku -ńku
if male   -siek                     : -śka -śkowi -śka -śkiem -śku -śku
if male   -(b|m|p|w)iec             : -ca -cowi -ca -cem -cu -cu
if male   -(p)ień                   : -nia -niowi -nia -niem -niu -niu
if female -(b|c|ć|d|f|g|h|j|k|l|ł|m|n|ń|p|r|s|ś|t|v|w|x|z|ź|ż|e|i|o|u|y) : fixed

# Men's names that decline as adjectives.
if male   -y                        : -ego -emu -ego -ym -ym -y
if male   -(i)                      : -ego -emu -ego -m -m -

# Nouns in -a decline for everyone.
if either -(b|f|m|n|p|s|v|w|z)a     : -y -ie -ę -ą -ie -o
if either -(c|cz|dz|rz|sz|ż)a       : -y -y -ę -ą -y -o
if either -(d)a                     : -y -zie -ę -ą -zie -o
if either -(r)a                     : -y -ze -ę -ą -ze -o
if either -ta                       : -ty -cie -tę -tą -cie -to
if either -sta                      : -sty -ście -stę -stą -ście -sto
if either -ła                       : -ły -le -łę -łą -le -ło
if either -ka                       : -ki -ce -kę -ką -ce -ko
if either -ga                       : -gi -dze -gę -gą -dze -go
if either -cha                      : -chy -sze -chę -chą -sze -cho
if either -(l|j|i)a                 : -i -i -ę -ą -i -o
if either -(a|e|o|u)ja              : -i -i -ję -ją -i -jo

# Irregular surnames. They're here so that Leon Kozioł has one form, whichever word is the surname.
if either Kania                     : Kani Kani Kanię Kanią Kani Kanio
if male   Kozioł                    : Kozła Kozłowi Kozła Kozłem Koźle Koźle
if male   Kwiecień                  : Kwietnia Kwietniowi Kwietnia Kwietniem Kwietniu Kwietniu
if male   Marzec                    : Marca Marcowi Marca Marcem Marcu Marcu

[given]
usually male   -(b|c|d|f|g|h|j|k|l|ł|m|n|p|r|s|ś|t|w|z|i|y)
usually female -a
# Pet names, such as Kasia.
if female -(c|s|z)ia                : -i -i -ię -ią -i -iu

male Adam Andrzej Antoni Bartosz Czesław Dariusz Dawid Filip Franciszek Fryderyk Grzegorz Henryk
male Jacek Jakub Jan Jarosław Jerzy Józef Kamil Karol Kazimierz Krzysztof Lech Łukasz Maciej Marcin
male Marek Mariusz Mateusz Michał Mikołaj Piotr Rafał Robert Ryszard Stanisław Stefan Szymon Tadeusz
male Tomasz Witold Wojciech Zbigniew Barnaba Kosma Kuba
male Aleksander : Aleksandra Aleksandrowi Aleksandra Aleksandrem Aleksandrze Aleksandrze
male Kacper     : Kacpra Kacprowi Kacpra Kacprem Kacprze Kacprze
male Paweł      : Pawła Pawłowi Pawła Pawłem Pawle Pawle

female Agata Agnieszka Aleksandra Alicja Anna Barbara Beata Danuta Dorota Elżbieta Ewa Halina Hanna
female Helena Irena Jadwiga Joanna Julia Karolina Kasia Katarzyna Krystyna Magdalena Maja Małgorzata
female Maria Marta Monika Natalia Olga Teresa Wanda Wisława Zofia Zuzanna Beatrycze Ingrid Miriam
female Ania     : Ani Ani Anię Anią Ani Aniu
female Ola      : Oli Oli Olę Olą Oli Olu

[family]
male      -(ski|cki|dzki)
female    -(sk|ck|dzk)a             : -iej -iej -ą -ą -iej -a
either    -(ak|czyk|czuk|icz)

# Other feminine adjectives. Most are spelled like nouns (Czarna, Sarna), so they have to be listed.
female    -(czn)a                   : -ej -ej -ą -ą -ej -a
female    Biała                     : Białej Białej Białą Białą Białej Biała
female    Cicha                     : Cichej Cichej Cichą Cichą Cichej Cicha
female    Czarna                    : Czarnej Czarnej Czarną Czarną Czarnej Czarna
female    Wesoła                    : Wesołej Wesołej Wesołą Wesołą Wesołej Wesoła

if male   -ko                       : -ki -ce -kę -ką -ce -ko
if male   -ło                       : -ły -le -łę -łą -le -ło
if male   -(r)o                     : -y -ze -ę -ą -ze -o
if male   Wróbel                    : Wróbla Wróblowi Wróbla Wróblem Wróblu Wróblu
either    Curie Hugo                : fixed
