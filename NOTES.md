# Notes

## Open questions
- **Which unmarked letters are missing a vowel?** Even a fully marked name leaves some letters bare, so those aren't flagged (README.md lists them). One of them is the alif of the article. That means الْيَاس, typed with neither its hamza nor its kasra, reads as al-Yās and not as Ilyās. Flagging it would flag every name with an article.
- **What makes a name a listed person's?** SPEC.md doesn't say. A caller may give a person's id with a name. Without one, the Arabic decides, and a name that only might be a listed person's is flagged, since either answer would be a guess.
- **What is a collision?** We take it to be one Latin spelling that two different names or people have, whether by right or as a translator wrote it.

## Rules that must always hold
1. Every spelling, and the list of rules behind it, is exactly what I'd get by trying the house rules one by one.
2. If a missing vowel could change a name's spelling, the name is flagged and I get no spelling for it.
3. A person's listed spelling always wins over the house rules.
4. A name's spelling doesn't depend on the other names in the batch, or on how its marks were typed.
5. Every index entry that's spelled wrongly is reported, and so is every one that couldn't be checked.
6. Two different names never share a spelling without my being told.
