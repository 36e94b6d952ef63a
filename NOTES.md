# Notes

## Open questions about the spec
- **May a record be backdated?** A backdated record would change past answers, yet most citations are older than this service. So the collection's earlier history is entered first, oldest first, and an admin then makes the catalog live for good. From then on, a record takes effect on the day that it's entered, and history that was left out can't be added.
- **Can a holotype that was entered by mistake be corrected?** The spec lets curators reverse synonym rulings, but not holotypes. So a holotype is permanent, and there are no lectotypes or neotypes.
- **What is a name?** It's taken to be a genus, a species and perhaps a subspecies, with no author or year. So two homonyms count as one name.

## Rules that must always hold
1. Following synonyms always ends at an accepted name, on any date.
2. A name never has two holotypes, even when curators act at once, and it keeps its own after becoming a synonym.
3. A citation is resolved through only the records that were in force on its date.
4. Once I've been told what a past citation meant, nothing changes that answer.
5. No record that was acknowledged is ever edited or lost.
6. Only assistants and curators identify specimens, and only curators rule on names.
