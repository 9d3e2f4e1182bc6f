# Reviews

## 2027-01-09, at 7928761

Four bugs were found, and two of them put private words in the files. No answer was lost or altered. All of this was seen in the built page, in Chromium 156. Each case starts from a new notebook with the Quechua plan and the verb usually the last word, unless it says otherwise.

### Bugs, worst first

**1. A notebook that's opened from its file exports the private name, and Export says that it's left out.**
- Input: the speaker is Rosa, and her name is private. Download the notebook file, and open it with *Open a notebook file*, as on another device. In a session there, answer "Rosa purirqan" with the note "Rosa laughed". End the session, and download the files.
- Right: no file has "Rosa", or else Export doesn't say that the name is left out. SPEC.md keeps what's marked private out of exports, and README.md says that while the name is there, Export doesn't list it as left out. This isn't among the limits that it gives for the search.
- Seen: the tables, the CSV and the notebook file all have "Rosa laughed", and the CSV's sentence is "Rosa purirqan". Export lists "The speaker’s name" under "Left out of every file", and gives no warning.

**2. A private word gets out when it differs by a Turkish capital (İ and i, or I and ı).**
- Input: the speaker is İpek Işık, and her name is private. Answer "içtim", and tick *Keep private*. Answer the next question "İçtim ve yürüdüm.", and the next "geldim", with the note "IŞIK laughed". End the session, and download the files.
- Right: that sentence and that note read "[withheld]". README.md says that the search goes by whole words "in any capitals", and a word gets such a capital just by opening a sentence.
- Seen: the tables, the CSV and the notebook file have both "İçtim" and "IŞIK". Export lists the form and the name as left out of every file, and gives no warning. The notes "ipek laughed" and "ışık laughed" get out too, while "İPEK laughed" and "Çay içtim ve gittim." are withheld.

**3. A second tab goes on waiting for three minutes after the first has gone to another site.**
- Input: open the guide, and choose *Try the Quechua example*. In the same tab, go to the guide's address again, as a bookmark would, either directly or by way of another site. Open the guide in a second tab, which waits. Then take the first tab to another site.
- Right: the second carries on. README.md says that once the first "goes to another site, one waiting tab reads what was last saved and carries on".
- Seen: for 180 seconds it says "The guide is open in another tab. Close that one", though no other tab has the guide. That was so in all six runs that were timed to the end. Reloading it gets it in at once. It takes 0.3 seconds if the first tab is closed, or had only been opened or reloaded.

**4. *Ask again later* can be ticked on a slip, and the form is never asked again.**
- Input: answer all 84 forms. On the closing screen tick *Ask again later*, so that a settled form is asked to make the gap. Mistype its answer. In *Look back*, tick *My typing slip* on it, and choose *Done*. Tick *Ask again later* for it, answer the rest, and finish.
- Right: that form comes back, at least on the next list, or else the box isn't offered. It's the one control that asks for a form again, and a mistyped answer is a reason to want that.
- Seen: the tick is taken without a word. The form isn't asked, and the list says "Nothing is left to ask."

### Gaps for the owner to decide

README.md names most of these, and each could hurt someone.

- **The exported list can lose a recheck that's on the screen.** Answer every form regularly, but walk, 1SG, past as "purirqanita", and make the other three verbs private. Sessions lists it as "Breaks the pattern". The downloaded list says "There is nothing left to ask.", the exported table doesn't flag it, and Export doesn't warn. With just two verbs private, the file also doubts the regular sing, 1SG, past.
- **A private name gets out with a suffix, which is how Quechua uses names.** With Rosa private, "Rosaqa takirqan" is exported with no warning, and the name is listed as left out.
- **A private verb form gets out if it wasn't the pick.** With "Qayna purirqani." private at the plan's starting choice, the whole answer, the note "like purirqani" on another form is exported with no warning. It's the same when "purirqani qayna." is private with "qayna" picked by mistake.
- **At that starting choice, a sentence with the private name is exported,** as "Rosa takirqan" was. Export does warn of it.
- **A verb that's declined and private is asked again** in a notebook that's opened from the file, once it's added there. Nothing warns.
- ***Look back* shows private answers, with no mark on them,** while the speaker is in the room.
- **A form can be asked straight after its answer was on the screen.** On the closing screen, tick a slip on the sixth answer in *Look back*, and choose *Done*. That form is the next question.
- **A capital costs a recheck.** With the verb first, an unsure answer that began with a capital and then the same one without it are listed as "Two answers differ".
- **A click is lost from the form.** "!ũ" alone, saved with the plan's pick, has the form "ũ".
- **The CSV also puts a `'` inside a cell,** which README.md doesn't say. "arí,=mi purini" comes out as `arí,'=mi purini`, and the note "a,-ni;+x" as `a,'-ni;'+x`. A script that only takes off a leading one gets the wrong text.

### Tried, and found nothing

- The proved rules, in the real page: 1,635 random steps over 52 sessions, checked against a separate model. They mixed answers, skips, refusals, marks, corrections in *Look back*, reloads and jumps of the clock, and ended by exporting and reopening the file.
- *Look back* by mouse and touch at seven screen sizes, with Escape, a click outside, the browser's Back, and a half-typed answer and its caret. Double clicks and taps on it, *Done*, *Skip for today* and the ways to decline.
- Undo in the answer field, composed input, Hebrew, accents typed as two characters, markup and outer spaces.
- A reload just after Enter. A full device, then a correction, a reload that's called off, and *Try again*.
- A notebook file that's cut short, is empty, has a byte-order mark or is really the CSV.
- 500 verbs with 10,440 answers: saving an answer takes about 0.7 s, a change in *Look back* 0.4 s, and opening Tables 5 s.

No other browser, real phone or screen reader was tried.
