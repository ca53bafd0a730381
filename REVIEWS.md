# Reviews

## 2027-01-09, of 2db6fee

### What was tried
All of it went through a built caller that isn't committed.
- About 53,000 made-up names under 280 made-up styles of up to 300 rules, with and without AVX-512, against a reader and speller written apart in Python. Every spelling, list of rules and kind of flag agreed.
- About 107,000 retypings of listed names in all three forms, with marks and hamzas left out, and with titles, notes, tatweel and odd spaces. None got the house spelling.
- Some 14,000 characters at each place in a title, and the presentation forms of its letters.
- About 250 real names by hand, titles against listings, and the gaps that README.md and NOTES.md name.
- Size: 500,000 entries against 100,000 people, a name of 200,000 words and a style of 32,000 rules each took about a second or less.

### Bugs, worst first
All use the sample style. The first two are what its rules give one by one, so the fault is the style's, like "Iymān" before.

1. **A fatha on آ is spelled as a second vowel, with no flag.** Check آَمِنَة written "Āminah". It's right, since آ is already a hamza, a fatha and an alif, and typing that fatha changes nothing in the name. The program says that it's `differing` and should be "Āaminah". Likewise آَدَم is "Āadam", and آَل سُعُود is "Āal Suʿūd".
2. **بْن is "Bn" where it opens a name, as it does once a title is dropped.** Spell الشَّيْخ بْن بَاز, or the index form بْن بَاز، عَبْد الْعَزِيز. They should open with "Ibn Bāz", or be flagged: the style gives "Ibn Bāz" for الشَّيْخ ابْن بَاز, and "ibn Bāz" in عَبْد الْعَزِيز بْن بَاز. The program gives "Bn Bāz" and "Bn Bāz, ʿAbd al-ʿAzīz", with no flag.
3. **A listing with no vowels misses names that README.md says it covers.** List أحمد شوقي as "Ahmed Shawqi", and spell احمد شوقي. It should get that spelling, since the hamza on a word's first alif is ignored and such a listing "covers every way of marking it". It's flagged `unsure_person`. So are ابراهيم with إبراهيم listed, and آَمِنَة with آمنة listed. This is only a needless flag.
4. **A blank entry can pass as right, and its blank can collide.** Check أ and ء, both written "", as an index's letter heading might be. NOTES.md says that a blank entry is `differing` or `unchecked`, and that its blank isn't a collision. The program spells both as "", lists neither, and reports a collision on "" with entries 0 and 1.

### For the owner to decide
All but the last follow from README.md or NOTES.md, but could hurt. None of the wrong spellings comes with a flag.

**Titles**
- **One person can get another's spelling.** List سَمِير الشَّيْخ عَلِي with the family name الشَّيْخ عَلِي, and someone else as عَلِي, "Aly". Then الشَّيْخ عَلِي is "Aly", though it's flagged if Aly isn't listed.
- **A title's marks can change the answer.** With الشَّيْخ إِمَام listed as "Sheikh Imam", الشِّيخ إِمَام is "Imām", or "Emam" if someone else is listed as إِمَام, "Emam". With الشَّيْخ إمام listed, that name gets his spelling, but الشِّيخ إمام is `missing_vowels`. So the answer to the open question in NOTES.md is at odds with its rule 11.
- **Listing someone with a title loses their plain name.** With الدُّكْتُور سَمِير listed as "Sameer", both "د. سَمِير" and سَمِير are "Samīr". And with Sheikh Imam listed, الشَّيْخ الدُّكْتُور إِمَام is "Imām".
- **A title in an index form loses the listed spelling.** With Amin Maalouf listed, مَعْلُوف، الدُّكْتُور أَمِين is "Maʿlūf, al-Duktūr Amīn".

**Listed people**
- **So does a comma or a hyphen at the end,** as before dates. "مَعْلُوف، أَمِين، (1949)" is "Maʿlūf, Amīn,", and "أَمِين مَعْلُوف - (1949)" is "Amīn Maʿlūf-".
- **So does a shadda that's left out, or ه typed for ة.** نِزَار قَبَانِي is "Nizār Qabānī" with نِزَار قَبَّانِي listed, and أَمِينَه السَّعِيد is "Amīnah al-Saʿīd" with أَمِينَة السَّعِيد listed. The limits that the owner has already accepted, such as عَمْرًا and ذِي, are as README.md says.
- **An id cell that looks empty may not be.** An id that's only U+200F, the right-to-left mark, counts as an id. With it, أَمِين مَعْلُوف is "Amīn Maʿlūf", and أَدْهَم and أَذَم, both "Adham", don't collide. The id "maalouf " with a space loses his spelling too.

**Others**
- **A dagger alif that's left out is never flagged.** طَه حُسَيْن is "Ṭah Ḥusayn", and عَبْد الرَّحْمَن is "ʿAbd al-Raḥman".
- **One placeholder id on a very large index is slow.** With different names that all have the id "NULL" and are written "TODO", and a last one with another id, checking took 0.03 s for 10,000 entries, 3 s for 100,000 and 13 s for 200,000.

## 2027-01-09, of 8eb5559

The code is the same as above, so that review's findings still stand, and aren't repeated. This one looked at reports, the list of people, and a style's text.

### What was tried
All of it went through a built caller that isn't committed, in a project that added the package with `stet add`.
- Whole reports on 71 made-up indexes of 0 to 200,000 entries, built from a known answer, on 1 to 4 cores. They had titles, notes, ids, index forms and both ways of encoding a Latin letter. Every spelling, differing entry, group and collision was right.
- 20,000 damaged copies of the sample style, on names of up to 101 letters. Each was refused, or else cited its rules by the right name and line. None panicked. By hand: line endings, a byte order mark, and ten other ways of writing ʿ.
- About 170 real names and listings by hand, most with a joined article, ابن, الله or a tanwin.
- Ties: 50,000 people with one family name or one whole name, 5,000 listings of one id, and 200,000 ids for one name. Each call took under half a second.
- README.md's example prints what it shows, and `stet release` passes.

### Bugs, worst first
All use the sample style. The spellings in the first two are what its rules give one by one.

1. **An article that's joined to the word before it is spelled as a long ā, with no flag.** Check عَبْدَالْعَزِيز written "ʿAbd al-ʿAzīz". It should be right, as عَبْدَ الْعَزِيز is, or be flagged, as عَبْدُالْعَزِيز is, since that ا is silent. The program says that it's `differing` and should be "ʿAbdālʿazīz", even if it's typed with ٱ.
   - Doing what a flag asks leads there too. عَبْدَالرَّحْمٰن and نَصْرَاللّٰه are `missing_vowels` on the ل, and with its sukun they're "ʿAbdālrraḥmān" and "Naṣrālllāh".
   - A listed spelling is lost. List عَبْدُالْحَلِيم حَافِظ as "Abdel Halim Hafez", and spell عَبْدَالْحَلِيم حَافِظ. Only a case ending differs, so it should get his spelling or `unsure_person`. It's "ʿAbdālḥalīm Ḥāfiẓ".
2. **بْن is also "Bn" where it ends a name, as it does in an index form.** Spell سَلْمَان، مُحَمَّد بْن. It should end in "ibn" or "Ibn", or be flagged, since مُحَمَّد بْن سَلْمَان is "Muḥammad ibn Salmān". The program gives "Salmān, Muḥammad Bn", with no flag. This is bug 2 above in another place, so a fix for that one may miss it.
3. **The list of people takes Unicode's two ways of writing a letter for two spellings.** List the id "may" as مَيّ زِيَادَة, "May Ziad\u{e9}", and as مَارِي زِيَادَة, "May Ziade\u{301}". It should be accepted: both read "May Ziadé", and NOTES.md says that they're one spelling. The whole list is refused with "may already has another spelling". If the second is instead another id's listing of مَيّ زِيَادَة, that name should get the spelling that they share, and it's flagged `unsure_person`.

### For the owner to decide
These follow from README.md or NOTES.md, or could have been meant, but could hurt. None of the wrong spellings comes with a flag.

**Listed people**
- **بْن, بِن and ابْن make three different names.** With مُحَمَّد بْن سَلْمَان listed as "Mohammed bin Salman", مُحَمَّد بِن سَلْمَان and مُحَمَّد ابْن سَلْمَان are "Muḥammad ibn Salmān". With nobody listed, such names collide with each other.
- **With a listed id, dates that aren't a note pick the wrong form.** With Amin Maalouf's id, "أَمِين مَعْلُوف، 1949-" and "أَمِين مَعْلُوف (كاتب، لبنان) (1949)" are "Maalouf, Amin", and "مَعْلُوف [1949]" is "Amin Maalouf".
- **A stray space in a listed spelling becomes part of it.** List "Amin Maalouf " with the family name "Maalouf ". Every right entry of his is then `differing`, and his index form is "Maalouf , Amin". A CR left by a file's line ending does the same.
- **A title and a case of أَبُو can give one person another's spelling.** List الشَّيْخ أَبُو بَكْر, and someone else as أَبِي بَكْر, "Abi Bakr". Then الشَّيْخ أَبِي بَكْر is "Abi Bakr", though it's flagged if Abi Bakr isn't listed.

**Reports**
- **Some entries that are plainly one name aren't `inconsistent`.** عَبْد الله written "Abdallah" and عَبْد اللَّه written "ʿAbd Allāh" aren't grouped, though both are spelled "ʿAbd Allāh". Nor are ابْن سِينَا and اِبْن سِينَا, or the same Arabic with an id and without. The wrong entry is still `differing`.
- **Some right entries are.** With one id that isn't listed, "Samīr Khūrī" and its index form "Khūrī, Samīr" are a group. With no id, so are عَلِيًّا "ʿAlīyan" and عَلِيَّا "ʿAlīyā". And entries with no Arabic, such as "Napoleon" and "Byron", all count as one name.

**Styles**
- **A rule that can never fit is accepted.** `comma [alif fatha lam sukun]` never applies, since a space always comes between. Nor does `[ya shadda] edge`.
- **A class that's typed as a range takes in the hyphen.** With `class x = ت - ث`, a first rule `x: [x] -> "t"` spells أَبُو-ظَبْي as "Abūtẓaby".
- **The sample style needs a tanwin typed before its alif.** حَسَنًا is "Ḥasanan", but حَسَناً is `no_rule`, though both fit a listing of حَسَن.
