# Reviews

Bugs 1, 2 and 5 have since been fixed. So have the gaps about a name that has a suffix, was cleared, was never typed or has another apostrophe, and the one about a letter's button. The rest stand, and README.md gives their limits.

## 2027-01-09, at 7928761

Four bugs were found, and two of them put private words in the files. No answer was lost or altered. All of this was seen in the built page, in Chromium 156. Each case starts from a new notebook with the Quechua plan and the verb usually the last word, unless it says otherwise.

### Bugs, worst first

**1. A notebook that's opened from its file exports the private name, and Export says that it's left out.**
- Input: the speaker is Rosa, and her name is private. Download the notebook file, and open it with *Open a notebook file*, as on another device. In a session there, answer "Rosa purirqan" with the note "Rosa laughed". End the session, and download the files.
- Right: no file has "Rosa", or else Export doesn't say that the name is left out. SPEC.md keeps what's marked private out of exports, and README.md says that while the name is there, Export doesn't list it as left out. This isn't among the limits that it gives for the search.
- Seen: the tables, the CSV and the notebook file all have "Rosa laughed", and the CSV's sentence is "Rosa purirqan". Export lists "The speaker’s name" under "Left out of every file", and gives no warning.

**2. A private word gets out when it differs by a Turkish capital (İ and i, or I and ı).**
- Input: the speaker is İpek Işık, and her name is private. Answer "içtim", and tick *Keep private*. Answer the next question "İçtim ve yürüdüm.", and the next "geldim", with the note "IŞIK laughed". End the session, and download the files.
- Right: that sentence and that note read "[withheld]". README.md says that the search goes by whole words "in any capitals", and a word gets such a capital just by opening a sentence.
- Seen: the tables, the CSV and the notebook file have both "İçtim" and "IŞIK". Export lists the form and the name as left out of every file, and gives no warning. The notes "ipek laughed" and "ışık laughed" get out too, while "İPEK laughed" and "Çay içtim ve gittim." are withheld.

**3. A second tab goes on waiting for three minutes after the first has gone to another site.**
- Input: open the guide, and choose *Try the Quechua example*. In the same tab, go to the guide's address again, as a bookmark would, either directly or by way of another site. Open the guide in a second tab, which waits. Then take the first tab to another site.
- Right: the second carries on. README.md says that once the first "goes to another site, one waiting tab reads what was last saved and carries on".
- Seen: for 180 seconds it says "The guide is open in another tab. Close that one", though no other tab has the guide. That was so in all six runs that were timed to the end. Reloading it gets it in at once. It takes 0.3 seconds if the first tab is closed, or had only been opened or reloaded.

**4. *Ask again later* can be ticked on a slip, and the form is never asked again.**
- Input: answer all 84 forms. On the closing screen tick *Ask again later*, so that a settled form is asked to make the gap. Mistype its answer. In *Look back*, tick *My typing slip* on it, and choose *Done*. Tick *Ask again later* for it, answer the rest, and finish.
- Right: that form comes back, at least on the next list, or else the box isn't offered. It's the one control that asks for a form again, and a mistyped answer is a reason to want that.
- Seen: the tick is taken without a word. The form isn't asked, and the list says "Nothing is left to ask."

### Gaps for the owner to decide

README.md names most of these, and each could hurt someone.

- **The exported list can lose a recheck that's on the screen.** Answer every form regularly, but walk, 1SG, past as "purirqanita", and make the other three verbs private. Sessions lists it as "Breaks the pattern". The downloaded list says "There is nothing left to ask.", the exported table doesn't flag it, and Export doesn't warn. With just two verbs private, the file also doubts the regular sing, 1SG, past.
- **A private name gets out with a suffix, which is how Quechua uses names.** With Rosa private, "Rosaqa takirqan" is exported with no warning, and the name is listed as left out.
- **A private verb form gets out if it wasn't the pick.** With "Qayna purirqani." private at the plan's starting choice, the whole answer, the note "like purirqani" on another form is exported with no warning. It's the same when "purirqani qayna." is private with "qayna" picked by mistake.
- **At that starting choice, a sentence with the private name is exported,** as "Rosa takirqan" was. Export does warn of it.
- **A verb that's declined and private is asked again** in a notebook that's opened from the file, once it's added there. Nothing warns.
- ***Look back* shows private answers, with no mark on them,** while the speaker is in the room.
- **A form can be asked straight after its answer was on the screen.** On the closing screen, tick a slip on the sixth answer in *Look back*, and choose *Done*. That form is the next question.
- **A capital costs a recheck.** With the verb first, an unsure answer that began with a capital and then the same one without it are listed as "Two answers differ".
- **A click is lost from the form.** "!ũ" alone, saved with the plan's pick, has the form "ũ".
- **The CSV also puts a `'` inside a cell,** which README.md doesn't say. "arí,=mi purini" comes out as `arí,'=mi purini`, and the note "a,-ni;+x" as `a,'-ni;'+x`. A script that only takes off a leading one gets the wrong text.

### Tried, and found nothing

- The proved rules, in the real page: 1,635 random steps over 52 sessions, checked against a separate model. They mixed answers, skips, refusals, marks, corrections in *Look back*, reloads and jumps of the clock, and ended by exporting and reopening the file.
- *Look back* by mouse and touch at seven screen sizes, with Escape, a click outside, the browser's Back, and a half-typed answer and its caret. Double clicks and taps on it, *Done*, *Skip for today* and the ways to decline.
- Undo in the answer field, composed input, Hebrew, accents typed as two characters, markup and outer spaces.
- A reload just after Enter. A full device, then a correction, a reload that's called off, and *Try again*.
- A notebook file that's cut short, is empty, has a byte-order mark or is really the CSV.
- 500 verbs with 10,440 answers: saving an answer takes about 0.7 s, a change in *Look back* 0.4 s, and opening Tables 5 s.

No other browser, real phone or screen reader was tried.

## 2027-01-09, second review, at 5a06397

This looked where the first review didn't: the plan's editor, how the exported tables read, the pattern, and storage and networks that fail. Three bugs were found. None loses or alters an answer. The code hasn't changed, so bugs 1 to 4 above are still open. All of this was seen in the released page, in Chromium 156. Each case starts from a new notebook with the Quechua plan as it comes.

### Bugs, worst first

**5. The exported tables print words over each other, and break forms in two, once the plan has more tenses.**
- Input: add the tenses "progressive", "narrative past" and "conditional", and answer every form. Download the tables, and open them on a laptop and on a phone 390 pixels wide.
- Right: every heading and form can be read, and one form can't be taken for two. The tables are what SPEC.md says comes out, and Export calls the file "A page to read, print or send".
- Seen: on the phone, three of the six headings are printed over each other, and "1PL.INCL" and "1PL.EXCL" are printed over their forms. Of 169 forms, 167 are broken across lines with no mark, which is also how the file sets two differing forms apart. So a cell with "purirani" and "purirqani" reads "purir / ani / purir / qani". On the laptop 29 are broken, as "purirqankichi / k". With ten tenses the headings overlap there too, and with the starting three, 25 of 85 forms are broken on the phone. Under Tables, the same ten tenses read well.

**6. A right-to-left form has its outer marks at the wrong end in the tables.**
- Input: answer one question with the Hebrew suffix `-תי`, hyphen first, and the next with `אתמול הלכתי.`, period last. End the session, look under Tables, and download the tables.
- Right: the hyphen is on the right and the period on the left, as typed. A hyphen's side tells a suffix from a prefix, and README.md says that hyphens and apostrophes spell sounds.
- Seen: the cells have the hyphen on the left and the period on the right, both under Tables and in the file. So the suffix reads as a prefix. A final apostrophe moves to the front in the same way. Opening the cell shows each the right way round, and the stored text is right.

**7. A person or a tense that's added again in other capitals doesn't get its wordings back.**
- Input: under *Wording* for walk, give 1PL.INCL, past the words "all walked". Remove 1PL.INCL, and add it again with the kind "INCL", which is how the list of persons spells it. Or remove "past", and add "Past".
- Right: the questions have "all walked", and "sang". README.md says that a verb keeps its wordings for a tense or a person that's removed, "and uses them if that's added again". The page itself takes the two spellings for one: before the removal, it refuses "INCL" as already in the plan.
- Seen: the next list has "Yesterday we walked" for walk, 1PL.INCL, past, and "How would you say “I sing”?" for sing, 1SG, Past. Nothing warns, and Plan still shows the unused wording under its verb. With "incl" or "past", the wordings come back.

### Gaps for the owner to decide

- **More ways that a private name is exported,** with no warning, while Export lists it under "Left out of every file". They fall under README.md's limits for the search, or are close to bug 1.
  - The name is private, and is then cleared under Plan, as a speaker might ask. The note "Rosa laughed" was withheld until then, and now is in three files.
  - The name was never typed, as "if they agree" invites, and *Keep the speaker's name private* is ticked. The same note gets out.
  - The name is "T'ika", with the keyboard's apostrophe, and a note has "Tʼika", with the letter ʼ that the page offers. It's the same the other way round.
  - With "Li Na" private, "Na laughed" gets out. With "王小明" private, so does "王小明笑了".
- **The starting plan asks for sentences, but starts at "the whole answer".** Each question has a time phrase, and a recheck has another. A speaker who translated them all, with every verb regular, got 118 questions for 84 forms, and left 34 to recheck. Choosing "the last word" afterward mends none of them, so each answer has to be picked by hand.
- **A letter's button writes in the answer even when the cursor is in the note.** With the answer "purini", type the note "also with ", click ñ, type "uqa" and press Enter. The saved answer is "puriniñuqa", which can't be edited, and the note is "also with ".
- **A notebook and the copy that's opened from its file have the same name,** with no date or mark. The list differs only in its counts, as "6 of 84 forms" and "5 of 83 forms", and erasing asks "Erase Quechua with Rosa?". It doesn't say that this one may have the only copy of the private answers.
- ***Skip for today* lasts only for the session.** After a break and a second session on the same day, the form is asked again. README.md says so, but the button doesn't.
- **The pattern doubts a language's verb classes, and misses an odd ending in a lone verb.** Six regular Spanish verbs in -ar, -er and -ir had 33 of 126 forms flagged. With just one verb, "purirani" among "purirqanki" and the rest isn't flagged.
- **A misspelled verb is there for good once it has an answer.** "eta" for "eat" can't be renamed or removed, though its questions can be reworded.
- **Escape drops the templates that are being typed for a tense,** without asking.
- **A network that answers for the site hides the saved page.** When the address gave a login page, as a captive Wi-Fi can over plain http, that was shown in place of the guide.

### Tried, and found nothing

- The order: 25 sessions of 84 regular forms each took 84 questions, and none ended in a run of one verb.
- The pattern, on regular Quechua with stems as short as "ka" and on Swahili's prefixes, flags nothing. With four verbs, it finds a form of the wrong verb or person.
- A plan made from nothing, with names such as `__proto__`, `=sum`, `a.b`, "go, walk", markup and Chinese. All 105 forms were in their own cells, and the four files were the same after the notebook file was opened again. Also 60 persons.
- Typing and moving the caret under *Wording*, a letter's button in the middle of composed input, twelve odd lengths for a session, and the date and clock in Lima's evening.
- What a second click would land on after *Begin the session*, *Save answer*, *Finish the session*, *End it* and *Erase this notebook*, at ten screen sizes. Nothing there can't be undone. On a small screen that's scrolled down, *Only this form* or *Every form* comes up right under *Speaker declines*, but a second tap within 0.4 s declined nothing.
- Killing the whole browser just after an answer and a private mark: both were kept, with the same question waiting. Erasing a notebook leaves no record of it in the browser's storage. Clearing the site's data in a session says that the notebook is gone.
- Opening offline from `index.html`, and from folders with spaces, accents and brackets. A server that hangs, drops the connection, or gives 404 or 503. Plain http with no locks. From a file on disk, the page says that it needs a web server.
- 300 verbs with 6,258 sentences, 30 of the verbs private: Export opens in 2.4 s, and a download takes about 1 s.

No other browser, real phone, screen reader or printout on paper was tried. README.md's account of what's proved wasn't checked again.
