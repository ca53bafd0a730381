# Reviews

## 2027-01-09, of 2db6fee

### What was tried
All of it went through a built caller that isn't committed.
- About 53,000 made-up names under 280 made-up styles of up to 300 rules, with and without AVX-512, against a reader and speller written apart in Python. Every spelling, list of rules and kind of flag agreed.
- About 107,000 retypings of listed names in all three forms, with marks and hamzas left out, and with titles, notes, tatweel and odd spaces. None got the house spelling.
- Some 14,000 characters at each place in a title, and the presentation forms of its letters.
- About 250 real names by hand, titles against listings, and the gaps that README.md and NOTES.md name.
- Size: 500,000 entries against 100,000 people, a name of 200,000 words and a style of 32,000 rules each took about a second or less.

### Bugs, worst first
All use the sample style. The first two are what its rules give one by one, so the fault is the style's, like "Iymān" before.

1. **A fatha on آ is spelled as a second vowel, with no flag.** Check آَمِنَة written "Āminah". It's right, since آ is already a hamza, a fatha and an alif, and typing that fatha changes nothing in the name. The program says that it's `differing` and should be "Āaminah". Likewise آَدَم is "Āadam", and آَل سُعُود is "Āal Suʿūd".
2. **بْن is "Bn" where it opens a name, as it does once a title is dropped.** Spell الشَّيْخ بْن بَاز, or the index form بْن بَاز، عَبْد الْعَزِيز. They should open with "Ibn Bāz", or be flagged: the style gives "Ibn Bāz" for الشَّيْخ ابْن بَاز, and "ibn Bāz" in عَبْد الْعَزِيز بْن بَاز. The program gives "Bn Bāz" and "Bn Bāz, ʿAbd al-ʿAzīz", with no flag.
3. **A listing with no vowels misses names that README.md says it covers.** List أحمد شوقي as "Ahmed Shawqi", and spell احمد شوقي. It should get that spelling, since the hamza on a word's first alif is ignored and such a listing "covers every way of marking it". It's flagged `unsure_person`. So are ابراهيم with إبراهيم listed, and آَمِنَة with آمنة listed. This is only a needless flag.
4. **A blank entry can pass as right, and its blank can collide.** Check أ and ء, both written "", as an index's letter heading might be. NOTES.md says that a blank entry is `differing` or `unchecked`, and that its blank isn't a collision. The program spells both as "", lists neither, and reports a collision on "" with entries 0 and 1.

### For the owner to decide
All but the last follow from README.md or NOTES.md, but could hurt. None of the wrong spellings comes with a flag.

**Titles**
- **One person can get another's spelling.** List سَمِير الشَّيْخ عَلِي with the family name الشَّيْخ عَلِي, and someone else as عَلِي, "Aly". Then الشَّيْخ عَلِي is "Aly", though it's flagged if Aly isn't listed.
- **A title's marks can change the answer.** With الشَّيْخ إِمَام listed as "Sheikh Imam", الشِّيخ إِمَام is "Imām", or "Emam" if someone else is listed as إِمَام, "Emam". With الشَّيْخ إمام listed, that name gets his spelling, but الشِّيخ إمام is `missing_vowels`. So the answer to the open question in NOTES.md is at odds with its rule 11.
- **Listing someone with a title loses their plain name.** With الدُّكْتُور سَمِير listed as "Sameer", both "د. سَمِير" and سَمِير are "Samīr". And with Sheikh Imam listed, الشَّيْخ الدُّكْتُور إِمَام is "Imām".
- **A title in an index form loses the listed spelling.** With Amin Maalouf listed, مَعْلُوف، الدُّكْتُور أَمِين is "Maʿlūf, al-Duktūr Amīn".

**Listed people**
- **So does a comma or a hyphen at the end,** as before dates. "مَعْلُوف، أَمِين، (1949)" is "Maʿlūf, Amīn,", and "أَمِين مَعْلُوف - (1949)" is "Amīn Maʿlūf-".
- **So does a shadda that's left out, or ه typed for ة.** نِزَار قَبَانِي is "Nizār Qabānī" with نِزَار قَبَّانِي listed, and أَمِينَه السَّعِيد is "Amīnah al-Saʿīd" with أَمِينَة السَّعِيد listed. The limits that the owner has already accepted, such as عَمْرًا and ذِي, are as README.md says.
- **An id cell that looks empty may not be.** An id that's only U+200F, the right-to-left mark, counts as an id. With it, أَمِين مَعْلُوف is "Amīn Maʿlūf", and أَدْهَم and أَذَم, both "Adham", don't collide. The id "maalouf " with a space loses his spelling too.

**Others**
- **A dagger alif that's left out is never flagged.** طَه حُسَيْن is "Ṭah Ḥusayn", and عَبْد الرَّحْمَن is "ʿAbd al-Raḥman".
- **One placeholder id on a very large index is slow.** With different names that all have the id "NULL" and are written "TODO", and a last one with another id, checking took 0.03 s for 10,000 entries, 3 s for 100,000 and 13 s for 200,000.
