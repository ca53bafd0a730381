# Notes

## Open questions
- **Whose ids should a flag give, if a name might be one person's with its title and another's without?** With Sheikh Imam and an Emam listed, الشِّيخ إمام was already flagged, but with Emam's id alone. We now give Sheikh Imam's, as for الشَّيْخ إمام, since a title's marks make no difference.

## Rules that must always hold
1. Every spelling, and the list of rules behind it, is exactly what I'd get by trying the house rules one by one.
2. If a missing vowel could change a name's spelling, the name is flagged and I get no spelling for it.
3. A person's listed spelling always wins over the house rules.
4. A name's spelling doesn't depend on the other names in the batch, or on how its marks, or the spaces beside its commas and hyphens, were typed.
5. Every index entry that's spelled wrongly is reported, and so is every one that couldn't be checked.
6. Two different names never share a spelling without my being told.
7. An entry with a blank id gets just the answers that it would get with no id.
8. A name with no id that might be a listed person's, in any of their forms, never gets the house spelling, or someone else's because its title was dropped.
9. A note on the Arabic, a comma or a hyphen at either end of it, or a fatha on آ, never changes an entry's answers.
10. Dropping titles never changes the spelling or the flag of a name that has none, or slows it down.
11. How a title is marked never makes a name `missing_vowels`.

## Other rules
- A letter that's bare by convention (README.md lists them) is never missing a vowel, even where a typist may have left one out.
- An id ties a name to a person, and without one the Arabic does. Any form of a listed name that README.md doesn't match or flag needs its own listing or an id.
- A collision is one Latin spelling that two different names or people have, whether by right or as a translator wrote it. Both entries need that very spelling, so one person's "George Khoury" doesn't collide with another's "Khoury, George", but "Fairuz" as a family name does with "Fairuz" as a whole one.
- A missing mark is never taken to be a shadda, a tanwin or a dagger alif.
- If a name's missing vowels don't change its spelling, the rules listed for it are those that apply when each is a sukun.
- `missing_vowels` lists every letter whose vowel some rule asks about. Marking them all is enough, and fewer may be. A ل whose shadda was typed after the ا of لا has to be given a fatha, or else that shadda.
- A name that has no rule under some choices of vowels, but a spelling under others, is flagged with `missing_vowels`.
- ٱ is read as ا, and a fatha with a dagger alif as the dagger alif alone. Any other two vowels on one letter make a name unreadable. So do the Persian ی and ک.
- When names are compared, a dagger alif counts as a fatha, a tanwin as its short vowel, and a shadda after the article is ignored. Spaces count, so عبدالله and عبد الله need a listing each, or an id.
- The alif of a tanwin may or may not belong to the name, so حَسَنًا fits a listing of حَسَن, and رِضًا one of رِضَا. حَسَنًا and حَسَن never collide, but are only grouped as `inconsistent` if they're one person's.
- A name with no id that several listed people may have, all with one spelling, gets that spelling, but is compared with other entries as a name and not as any of those people.
- A list of people is refused if an id has two spellings or two Latin family names, an id or a spelling is blank, a name is unreadable, or a family name doesn't fit its listing.
- A family name's Arabic has to have أَبُو in the listing's own case, and بن or ابن as the listing has it. Its spelling has to follow a plain space, and is compared like any other Latin spelling. A listing has a comma if its Arabic or its spelling does.
- A listing with no family name has no index form, even if its id has a family name in another. If it reads as that other's index form, the two are rivals, so that name needs an id.
- A family name alone is flagged with the id of everyone whose family name it might be, whether as it stands or with another form of أَبُو or بن.
- A person's entries are only compared for `inconsistent` if they get the same listed spelling. Their forms never collide with each other.
- Only ( and ) make a note. The spaces around one are any of Unicode's, and the direction marks include its embeddings, overrides and isolates.
- A name that's only a note is an empty name, so a listed id still gives it the whole spelling. A written spelling that's only a note is blank.
- A comma or a hyphen is any character that's read as one, so an en dash isn't. In the Arabic, one is still at an end if only a tatweel or an invisible character lies beyond it. Spaces at an end that has none stay in a written spelling.
- A name or a written spelling that's only commas and hyphens is empty, and so is such a family name's Arabic.
- A written spelling that's right as it stands keeps its brackets, commas and hyphens in `inconsistent` and `collisions` too. Any other loses them there in the same steps as when it's checked. So another name that's written "Adonis (Ali Ahmad Said)" doesn't collide with the person who is listed with those brackets.
- The letter that follows a title has to be one that a name can have, so "د. Samir" has no title.
- The د of "د." may have marks, and a space before its dot is an extra one. A title's word may have marks that conflict, but a hamza isn't a mark, so ألشيخ is no title.
- A name with no id that keeps its title is matched as it was typed, if some listed form might fit it that way. If it's only kept whatever its marks, or to keep it from someone who is listed without it, its flag has everyone whose name it might be with the title, in any form. Reports then compare it with its title, but not the title's marks, as they do a name that keeps one for its id.
- Latin spellings are compared exactly, including capitals and spaces. Unicode's two ways of writing a letter such as ā are one in reports, and when a family name is found in its listing. Between listings they're two spellings, so an id that has both is refused, and namesakes who have one each are flagged.
- A blank entry is `differing` or `unchecked`, but its blank isn't an inconsistency or a collision. The exception is a name that the style spells as nothing, as the sample does أ and ء: a blank is then right, and two such names collide.
- Entries are grouped as `inconsistent` if they're one person's, or have no id and just the same ways of being pronounced, as عَلِيًّا and عَلِيَّا do. An id that isn't listed has all its forms in one group, and so do all the entries with no Arabic and no id. Entries only collide if they're surely different names or people. Unreadable entries are compared by their text, without its note, its titles, the commas and hyphens at its ends, or a fatha on آ.
- The sample style writes ī where a word, or what follows the article, opens with إ, a kasra and a long ي. It needs that kasra marked, so إيْمَان is flagged. A doubled ي isn't a long one there, so إِيَّاس is Iyyās.
- The sample style writes بْن, with its sukun, and ابن as "ibn" after a space, and "Ibn" anywhere else. Other markings of بن are only "ibn" between two spaces, so بِن لَادِن is Bin Lādin. With a hamza, إِبْن is spelled as any other word.
- The sample style needs a tanwin typed before its alif, so حَسَناً is `no_rule`.
- Where a comma and a hyphen stand side by side, there's no space between them, or after the hyphen.
- Any word of just the four letters عمرو counts as that word when names are compared, however it's marked.
- A word may be أَبُو, أَبِي or أَبَا if it might fit a listing of one of them. So ابو, أَبًا and أَبِيّ may, and أُبَيّ and أَب may not.
- A shadda on any letter keeps a word from being taken for بن or ابن, even where it's otherwise ignored, as in بُنّ. The alif of a tanwin doesn't, so ابْنًا counts, but بَنَا and آبِن don't.
- A tanwin or a dagger alif on the ل of لا counts as a vowel other than a fatha. No mark moves from أ, إ or آ.
- A name isn't flagged for being a listed one only with a mark left on the ا of لا. So أَلاَمِين is Alāmīn, even if أَلْاَمِين is listed.
