# A sample house style, close to the one that libraries use (ALA-LC), without case endings.
# The first rule that fits wins, so the special cases come first.

class short = fatha kasra damma
class tanwin = fathatan kasratan dammatan
class hamzas = hamza alif_hamza alif_hamza_below waw_hamza ya_hamza

# Whole words
allah:          edge [alif lam lam ha mark] edge                -> "Allāh"
allah:          edge [alif lam lam shadda lam ha mark] edge     -> "Allāh"
ibn:            space [ba nun mark] space                       -> "ibn" prefix
ibn:            space [ba sukun nun mark] edge                  -> "ibn" prefix
ibn:            space [alif ba nun mark] edge                   -> "ibn" prefix
ibn-first:      edge [ba sukun nun mark] edge                   -> "ibn"
ibn-first:      edge [alif ba nun mark] edge                    -> "ibn"
amr:            edge ayn fatha mim sukun [ra mark waw mark] edge -> "r"

# The article is al- before every letter, and doesn't double a sun letter.
article-sun:    edge [alif fatha lam sukun sun shadda]          -> "al-" prefix
article:        edge [alif fatha lam sukun]                     -> "al-" prefix

# Hamza isn't written at the start of a word, or after the article.
first-long-i:   edge [alif_hamza_below kasra ya sukun]          -> "ī"
first-long-i:   edge alif fatha lam sukun [alif_hamza_below kasra ya sukun] -> "ī"
first-i:        edge [alif_hamza_below mark]                    -> "i"
first-i:        edge alif fatha lam sukun [alif_hamza_below mark] -> "i"
first-hamza:    edge [(alif hamzas)]                            -> ""
first-hamza:    edge alif fatha lam sukun [(alif hamzas)]       -> ""
first-madda:    edge [alif_madda]                               -> "ā"
first-madda:    edge alif fatha lam sukun [alif_madda]          -> "ā"
hamza:          [hamzas]                                        -> "ʾ"
madda:          [alif_madda]                                    -> "ʾā"

# Endings
ta-marbuta:     [ta_marbuta]                                    -> "h"
final-i:        [kasra ya shadda ya mark] edge                  -> "ī"
final-i:        [kasra ya mark] edge                            -> "ī"
final-a:        [(fatha dagger_alif) alif_maqsura mark]         -> "á"
tanwin-alif:    [fathatan (alif alif_maqsura) mark] edge        -> "an"
case-ending:    [(short tanwin sukun)] edge                     -> ""

# Vowels
long-a:         [(fatha dagger_alif) alif sukun]                -> "ā"
long-a:         [dagger_alif]                                   -> "ā"
long-u:         [damma waw sukun]                               -> "ū"
long-u:         [damma waw] shadda                              -> "ū"
long-i:         [kasra ya sukun]                                -> "ī"
long-i:         [kasra ya] shadda                               -> "ī"
a:              [fatha]                                         -> "a"
i:              [kasra]                                         -> "i"
u:              [damma]                                         -> "u"

# Consonants. A letter can be given by its name or in Arabic.
b:  [ب] -> "b"
t:  [ت] -> "t"
th: [ث] -> "th"
j:  [ج] -> "j"
ḥ:  [ح] -> "ḥ"
kh: [خ] -> "kh"
d:  [د] -> "d"
dh: [ذ] -> "dh"
r:  [ر] -> "r"
z:  [ز] -> "z"
s:  [س] -> "s"
sh: [ش] -> "sh"
ṣ:  [ص] -> "ṣ"
ḍ:  [ض] -> "ḍ"
ṭ:  [ط] -> "ṭ"
ẓ:  [ظ] -> "ẓ"
ʿ:  [ع] -> "ʿ"
gh: [غ] -> "gh"
f:  [ف] -> "f"
q:  [ق] -> "q"
k:  [ك] -> "k"
l:  [ل] -> "l"
m:  [م] -> "m"
n:  [ن] -> "n"
h:  [ه] -> "h"
w:  [و] -> "w"
y:  [ي] -> "y"
p:  [پ] -> "p"
ch: [چ] -> "ch"
zh: [ژ] -> "zh"
v:  [ڤ] -> "v"
g:  [گ] -> "g"
