# Notes

## Rules that must always hold
1. Every spelling, and the list of rules behind it, is exactly what I'd get by trying the house rules one by one.
2. If a missing vowel could change a name's spelling, the name is flagged and I get no spelling for it. How a title is marked never makes a name `missing_vowels`.
3. A person's listed spelling always wins over the house rules. A name with no id that might be a listed person's, in any of their forms, never gets the house spelling, or someone else's because its title was dropped.
4. A name's spelling doesn't depend on the other names in the batch, or on how its marks, or the spaces beside its commas and hyphens, were typed.
5. An entry gets just the answers that it would get without its blank id, or without a note on its Arabic, a comma or a hyphen at either end of that, or a fatha on آ.
6. Every index entry that's spelled wrongly is reported, and so is every one that couldn't be checked.
7. Two different names never share a spelling without my being told.

## Other rules
These are the ones that neither SPEC.md nor README.md gives.

### Reading a name
- ٱ is read as ا, and a fatha with a dagger alif as the dagger alif alone. Any other two vowels on one letter make a name unreadable. So do the Persian ی and ک.
- A tanwin or a dagger alif on the ل of لا counts as a vowel other than a fatha, so no mark moves to it. Nor does one move from أ, إ or آ. A name isn't flagged for being a listed one only with a mark left on that ا.
- Where a comma and a hyphen stand side by side, there's no space between them, or after the hyphen.
- `missing_vowels` lists every letter whose vowel some rule asks about. Marking them all is enough, and fewer may be. A ل whose shadda was typed after the ا of لا has to be given a fatha, or else that shadda.

### Notes, commas and hyphens
- The spaces around a note are any of Unicode's, and the direction marks include its embeddings, overrides and isolates.
- A comma or a hyphen is any character that's read as one, so an en dash isn't. In the Arabic, one is still at an end if only a tatweel or an invisible character lies beyond it. Spaces at an end that has none stay in a written spelling.
- A name or a written spelling that's only a note, or only commas and hyphens, is empty. A listed id still gives such a name the whole spelling. A family name's Arabic that's only commas and hyphens is empty too.

### Titles
- The letter that follows a title has to be one that a name can have, so "د. Samir" has no title.
- The د of "د." may have marks, and a space before its dot is an extra one. A title's word may have marks that conflict, but a hamza isn't a mark, so ألشيخ is no title.
- A name with no id that keeps its title is matched as it was typed, if some listed form might fit it that way. If the title is only kept whatever its marks, or to keep the name from someone who is listed without it, the flag has just those whose name it might be with the title, in any form. Reports then compare it with its title, but not the title's marks, as they do a name that keeps one for its id.

### Comparing names
- A dagger alif counts as a fatha, a tanwin as its short vowel, and a shadda after the article is ignored. Spaces count, so عبدالله and عبد الله need a listing each, or an id.
- The alif of a tanwin may or may not belong to the name, so حَسَنًا fits a listing of حَسَن, and رِضًا one of رِضَا. حَسَنًا and حَسَن never collide, but are only grouped as `inconsistent` if they're one person's.
- Any word of just the four letters عمرو counts as that word, however it's marked.
- A word may be أَبُو, أَبِي or أَبَا if it might fit a listing of one of them. So ابو, أَبًا and أَبِيّ may, and أُبَيّ and أَب may not.
- A shadda on any letter keeps a word from being taken for بن or ابن, even where it's otherwise ignored, as in بُنّ. The alif of a tanwin doesn't, so ابْنًا counts, but بَنَا and آبِن don't.

### Comparing Latin spellings
- They're compared exactly, including capitals and spaces.
- Unicode's two ways of writing a letter such as ā are one in reports, and when a family name is found in its listing. Between listings they're two spellings, so an id that has both is refused, and namesakes who have one each are flagged.

### Listed people and family names
- A name with no id that several listed people may have, all with one spelling, gets that spelling, but is compared with other entries as a name and not as any of those people.
- A family name's Arabic has to have أَبُو in the listing's own case, and بن or ابن as the listing has it. Its spelling has to follow a plain space. A listing has a comma if its Arabic or its spelling does.
- A listing with no family name has no index form, even if its id has a family name in another. If it reads as that other's index form, the two are rivals, so that name needs an id.
- A family name alone is flagged with the id of everyone whose family name it might be, whether as it stands or with another form of أَبُو or بن.

### Reports
- Entries are grouped as `inconsistent` if they're one person's, or have no id and just the same ways of being pronounced, as عَلِيًّا and عَلِيَّا do. All the entries with no Arabic and no id are one name.
- Entries only collide if they're surely different names or people, and both have that very spelling. So one person's "George Khoury" doesn't collide with another's "Khoury, George", but "Fairuz" as a family name does with "Fairuz" as a whole one.
- Unreadable entries are compared by their text, without its note, its titles, the commas and hyphens at its ends, or a fatha on آ.
- In `inconsistent` and `collisions`, a written spelling keeps or loses its brackets, commas and hyphens just as when it's checked. So another name that's written "Adonis (Ali Ahmad Said)" doesn't collide with the person who is listed with those brackets.
- A blank entry is `differing` or `unchecked`, but its blank isn't an inconsistency or a collision. The exception is a name that the style spells as nothing, as the sample does أ and ء: a blank is then right, and two such names collide.

### The sample style
- It writes ī where a word, or what follows the article, opens with إ, a kasra and a long ي. It needs that kasra marked, so إيْمَان is flagged. A doubled ي isn't a long one there, so إِيَّاس is Iyyās.
- It writes بْن, with its sukun, and ابن as "ibn" after a space, and "Ibn" anywhere else. Other markings of بن are only "ibn" between two spaces, so بِن لَادِن is Bin Lādin. With a hamza, إِبْن is spelled as any other word.
- It needs a tanwin typed before its alif, so حَسَناً is `no_rule`.
