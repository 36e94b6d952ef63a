# Specimen Name History

An HTTP service where curators track the changing names of insect specimens, and readers find out what a cited name meant on the date it was used.

## Running it
    stet build
    ADMIN_NAME=root ADMIN_PASSWORD='a long password' tmp/main

Those two settings make the first admin. It listens on `HOST` and `PORT` (127.0.0.1:8080), and keeps its data in `DATA` (data/). Once it's deployed, set `HOSTS` to the names that it's called by.

A new catalog first takes the collection's **earlier history**. Each record then needs a `date`, and they have to come oldest first, across the whole collection. An admin then makes the catalog **live**, which can't be undone. From then on it answers citations, and a record takes effect on the day that it's entered. If there's no earlier history, go live at once.

    url=127.0.0.1:8080
    token=$(curl -s $url/login --json '{"name":"root","password":"a long password"}' | sed 's/.*"token":"\([^"]*\)".*/\1/')
    post() { curl -s $url$1 -H "Authorization: Bearer $token" --json "$2"; echo; }

    post /identifications '{"specimen":"ENT 44","name":"Apis mellifica","date":"1901-05-01"}'
    post /holotypes '{"name":"Apis mellifica","specimen":"ENT 44","date":"1901-05-01"}'
    post /go-live ''
    post /synonyms '{"name":"Apis mellifica","synonym_of":"Apis mellifera","note":"The older name."}'
    post /citations '{"specimen":"ENT 44","date":"1950-06-30"}'

The last one prints:

    {"then":{"accepted_name":"Apis mellifica","chain":["Apis mellifica"]},"now":{"accepted_name":"Apis mellifera","chain":["Apis mellifica","Apis mellifera"]},"is_final":true}

`chain` runs from the cited name, or the specimen's identification, to the accepted name. `then` is null if the subject wasn't yet on record. `is_final` is true for any day that's over, in UTC.

## Routes
The roles are reader, assistant, curator and admin, and each includes those before it. Bodies are JSON, and errors look like `{"error":"synonym_loop","message":"…"}`.

| Route | Role | Body | What it does |
|-|-|-|-|
| `POST /join`, `POST /login` | anyone | `name`, `password` | Returns a bearer `token`. Everyone joins as a reader |
| `POST /logout` | reader | | Ends the token |
| `POST /citations` | reader | `date`, and `name` or `specimen` | Returns the accepted name then and now |
| `GET /names/:name` | reader | | Returns a name's holotype and rulings |
| `GET /specimens/:number` | reader | | Returns a specimen's identifications. Send a slash as %2F |
| `GET /specimens?number=` | reader | | The same, even for a number that a path can't hold, such as `A/../B` |
| `POST /identifications` | assistant | `specimen`, `name` | Says what species a specimen is |
| `POST /synonyms` | curator | `name`, `synonym_of` | Makes a name give way to another |
| `POST /reversals` | curator | `name` | Makes a synonym an accepted name again |
| `POST /holotypes` | curator | `name`, `specimen` | Records a name's holotype, for good |
| `POST /go-live` | admin | | Ends the entry of earlier history |
| `GET /members?after=` | admin | | Lists members. Pass a page's `next` as `after` |
| `PUT /members/:id/role` | admin | `role` | Sets a member's role |
| `GET /healthz` | anyone | | Says whether the server is ready |

The four routes that add a record also take a `date` and a `note`, and reply 201 with the record's date. To retry one safely, send an `Idempotency-Key` header. NOTES.md has the smaller rules.

## How we know that it works
**Proved,** for every route, and taking the store's own code on trust:
- Following synonyms ends at an accepted name, from any name and on any date. A synonym for an open day is refused only if the name already is one, or the link would make a loop.
- No identification, ruling or holotype is edited or removed. A name's holotype is stored under that name, so it has at most one, and keeps it whatever is ruled.
- The answer that's worked out for a citation follows the last identification and rulings that are dated on or before its date. Once that answer is final, no later change alters its `then`.
- A live catalog takes no record that's dated before the server's today.

**Checked on every change, and tested:** only assistants and above identify, only curators and above rule on names, and only an admin goes live.

**Only tested:** reading requests and writing replies, reducing a name to one spelling, signing in, that a past day's answer is marked final, that fair reversals and holotypes are accepted, and the two histories. So are curators acting at once, crashes, a failing disk and a clock that's set back. Generated histories are compared with a plain model.
