# Reviews

## 2027-01-06, at dcade2f
No bug was found in the server. There's one in README.md's steps for backing up.

### Bugs
1. **If `data` is a link, the backup steps copy nothing, and give no warning.**
   - Input: make `data` a symbolic link to a folder elsewhere, which the server accepts. Go live, identify ENT 1, stop, and run `cp -a data backup-2027-01-06`. Start, record a holotype, stop, and restore as README.md says.
   - Right answer: the holotype is gone, since "everything is then as it was at the backup".
   - What happened: every command succeeded, and the holotype was still there. The backup was only another link to the live folder, so deleting that folder lost every record. With a plain folder the steps work.

### For the owner to decide
Each of these was seen. README.md or NOTES.md allows it, but it could hurt a user.
1. **A citation can say for good that a name has no holotype, when it has one.** Identify ENT 1 as Apis mellifica in 1901, and go live. Send a batch with ENT 2 as mellifica in 1895, and as its holotype in 1905. Citing mellifica or ENT 1 with holotypes gives `[null]` then and now, even for today, while citing ENT 2 gives `["ENT 2"]` for the same chain. `POST /holotypes` can't mend it (409 `has_a_holotype`). The ticket says that null means none, and a reader can't tell the two apart. The batch ticket's own example has such a holotype, so it won't be rare. This is the open question in NOTES.md.
2. **`POST /go-live` with `{"dry_run":true}` goes live for good.** It gets 204, and the next old record gets 409 `date_closed`. An admin who knows that field from batches might try it.
3. **One use of a name shuts out its old rulings.** After an assistant identifies a specimen as Apis cerifera today, a batch with its synonymy of 1930 gets 409 `already_on_record`. A drawer's specimen that was labeled cerifera in 1920 then has that as its final accepted name for 1940.
4. **A data file that's cut short after a crash opens with records missing.** After 200 identifications and a kill, with state.1 cut to half, the server started with 90 of them. Its log said only that it had removed 246 bytes. After a clean stop, it refuses to start on such a file.
5. **A retry after 24 hours undoes a correction.** An identification that was sent again with its `Idempotency-Key` 26 hours later was saved again, and became the specimen's name now.
6. **A curator's dry run can hold up other writers.** A contrived batch of 2,000 rulings, which rules on two names 700 times each above a chain of 600, got 422 after 20 s. Another write waited 10 s.
7. **A stranger can take a name that looks like a member's,** such as "root" with Cyrillic o's. An admin who goes by the name could give them a role.

These gaps, which the owner has settled, are as described: "APIS MELLIFICA LINNAEUS" takes a holotype of its own, a citation while the clock is ten days ahead shuts out records once it's put right, and a history of 70,000 of the longest notes gets 507.

### What else was tried
- 50 random catalogs against a separate model, with 1,281 batches and their dry runs, and 66,800 citations with holotypes. Each was killed and restarted midway, and half began on the build from before `with_holotypes`. All agreed, and no final `then` changed.
- Odd dates, names, numbers, notes and JSON, malformed batches, and strangers and readers on each route that adds a record.
- Eight callers at once on a holotype, a loop and one idempotency key. Twelve kills during batches of 2,000, each with a retry.
- Each data file cut, changed or removed, the folder replaced while in use, two servers on one folder, and an older build on newer data.
- A million identifications in batches, which took 17 s, and 1.5 s to restart.
- README.md's examples, and its steps for taking back a stolen admin's account.

### What's called proved
- README.md said that an accepted record is proved to be saved as it was given. For a batch, that's proved only of the step that adds one record. A copy that moved each batch's dates back to 1900, dropped its notes and let a holotype count later mentions still passed `stet prove`. README.md now says that this is only tested.
- The proofs that answers stand need `knows_its_batches`. Every change is proved to keep it, but no claim says that a new catalog has it, as `new_catalog_is_sound` does for the other four such facts. It's plainly true of an empty catalog, so README.md keeps those rules.
- The proofs don't cover data that an older build saved. README.md now says so.
