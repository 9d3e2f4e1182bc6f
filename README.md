# Language Interview Guide

This guide helps a researcher collect a language's verb forms from a speaker, by person, number and tense. You give it the meanings and the wording of the questions, and it puts one question at a time while you type the answers. It mixes the order so as not to lead the speaker, comes back quietly to doubtful answers, and winds down at the time that you agreed on. Afterward you download the tables and the next session's list.

It's a web page with no server. Your work with one speaker is a *notebook*, which is saved in the browser. After the first visit, the released page opens without a network.

## Your first session

Run this in the project's folder, and open http://127.0.0.1:8080.

    stet run --watch

1. Choose **Start a notebook**. Type `Quechua` as the language, and choose **Create**. The notebook opens at its plan, which begins with four verbs, seven persons and three tenses.
2. The plan's questions ask for sentences, and a Quechua sentence ends with its verb. So set **The verb is usually** to **the last word**.
3. Choose **On to the interview**, and then **Begin the session**. The guide asks for one of the 84 forms, and you can't tell beforehand which.
4. Whichever it is, type `Qayna purirqani.` for practice. The words appear under the field, and *purirqani* is picked as the verb. Press Enter to save the answer and get the next question.
5. Choose **End session**, and then **End it**. Under **Tables**, *purirqani* is now in the cell that was asked for.
6. Go to **Export**, and choose **Download** beside *Tables*. The file `quechua-tables.html` has the tables, your whole sentence, and the 83 questions that are left.

Export also has the next session's list by itself, the answers as CSV, and a notebook file to open on another device.

In a real session, press Shift+Enter to save an answer as unsure. You can also add a note, mark a question as private, skip it, or record that the speaker declines it. In a pause, *Look back* lets you put a recent answer right. Between sessions, choose a form under Tables to see each of its answers and what the pattern suggested.

For your own language, change the plan's verbs, persons, tenses and templates, such as `How would you say “Yesterday {person} {verb}”?`. A verb's *Wording* says how it reads in each tense, so the questions can be in any language.

To look around a fuller notebook, choose **Try the Quechua example**. Its pretend speaker answers for you. Her forms follow Southern Quechua, but they aren't field data.

## What's proved, and what's only tested

These rules must always hold. The proofs are about site/src/rules/, and cover every change that a screen can ask for in one copy of a notebook. That the screens pass on what's typed or ticked and draw what they're given is only tested, and so are saving and writing the files. A proof says nothing about a step that ends in an internal error or never ends. That's ruled out only for making the copy that the files are written from.

### The brief's rules

**A recheck never comes right after the original.**
- Proved: the waiting question is never for the form of any of the last three answers, even across sessions. No form is asked more than twice in a session, or again in the session that skipped it.

**A recheck never displays the earlier answer.**
- Proved: a question's words come from the plan, which holds no answers. *Look back* is given no answer for the waiting question's form, not even a slip.
- Only tested: a recheck looks like a first asking, apart from its wording and any private mark. The words and picks on offer don't depend on the earlier answer, and *Look back* doesn't say when it leaves one out. The browser's suggestions are off, and the tables can't be opened during a session.

**Differing answers are both kept exactly as typed.**
- Proved: an answer is stored with its text and note as entered, under the question that was on the screen and the current session. Nothing removes it, alters any of that, or takes its form out of the plan. Its unsure and slip marks change only when that's asked for. A table's cell is given the form of every answer that isn't a typing slip, and no form twice.
- Only tested: slips are kept out of the cells. Every screen warns for as long as a save has failed. A reload or a skip asks before it drops what's been typed.

**What the speaker declines is never asked again in that notebook.**
- Proved: a refusal is recorded as it's made, and is never forgotten. What was declined stays in the plan, and is never asked or put on the next session's list, shown or exported. Declining the previous answer's form leaves the waiting question. A notebook that's opened from a file declines each form that the file withheld.
- Only tested: a file's refusals and withheld forms are read back, and a declined verb can't be added again in other capitals.

**What's marked private stays out of exports.** The files are all written from one copy of the notebook.
- Proved: a mark on a form, a verb or the name is recorded as it's made, and only unticking that same mark lifts it. A notebook never forgets a name that its speaker has had.
- Proved: the copy has no answer or note for a private form, no private verb, no former name, and a blank for a private name. It has every other answer and verb, and adds none. Where the search finds a private word, a note or a recorded question reads "[withheld]", and an answer with a pick is cut down to its form. Nothing else in an answer changes. The copy can always be made, unless memory runs out.
- Checked by the compiler: just one function downloads files, and it takes that copy.
- Only tested: which words are private, and that the search finds them. So **it isn't proved that a private word typed somewhere else stays out,** and [the search has limits](#private-words).
- Also only tested: each box sets the right mark, and marks and former names outlast a reload. The files don't depend on the private answers, apart from which texts are withheld. Export names those texts, and points out any private word that it finds elsewhere in the files. A printout of the page shows no screen or private name.

**Similar questions are spaced apart.** Sharing a verb makes two questions more alike than sharing a person and a tense. A form is *free* unless it's declined, is among the last three answers, or has been skipped or asked twice in this session.
- Proved: the verb changes from one question to the next whenever there's time for a free form, new or due, that would change it. No free recheck is less like the previous question than the one that's put. In a plan of up to seven verbs, no free new form is either, until the wind-down.
- Only tested: which new forms a longer plan offers, how ties are settled, and that the order varies.

**Doubtful answers come back,** though a session may end before it reaches one.
- Proved: a form is *due* just when its latest answer is unsure, its only answer was found to break the pattern, or it has exactly two answers and they differ. Slips don't count, and a declined form is never due. The next session's list on the screen has every form that's due or unanswered, and no other.
- Proved: the exported list has every form that isn't private and is due or unanswered, judged without the private answers.
- Only tested: finding the forms that break the pattern, what counts as differing, and that rechecks come among the new forms and not last.

**It winds down at the agreed time, and not before.**
- Proved: only agreeing on five more minutes moves a session's end, and no new question is put after it. No new form is started in the last tenth of the time, up to five minutes, or in the last minute of extra time.
- Proved: a question is waiting whenever there's time for a free form that's new or due. If such a form is only too recent, and a settled one is free, there's a question too. Both take every tense to have a template. No edit undoes that, and a file is refused without.
- Only tested: the clock and its notices, that the starting plans have templates, and that a session is offered just when it would put a question.

### The other rules

**A form is its whole answer, or words picked from it, in order.**
- Proved: the form is the picked words with a space between, or the whole answer if none is picked. Saved picks change only by picking again, and never change what was typed. The pieces that a sentence is shown in add up to it. As an answer is typed, its picks last until its number of words changes, and are then the plan's.
- Checked whenever an answer is made or read: its picks are in order, and name its own words.
- Only tested: where words begin and end, which are set off, and that what's typed in a note never changes the answer or its picks.

**Words outside the form never cause or prevent a recheck.**
- Proved: whether two answers differ goes by their forms. Two or more answers that all have one form confirm it, if the latest is sure and it isn't declined.
- Only tested: the pattern, and the paler beginning under Tables, go by forms too.

**Looking back changes only picks and slips, as Tables would.**
- Proved: of the answers that it may show, the list is given this session's latest eight, newest first, or all if there are fewer. Changing a pick or a slip leaves every answer's text, the waiting question and the session as they were, and gives the same notebook as making that change after the session.
- Proved: such a change puts no question itself, but the step that resumes the session puts one if there's time and a form to ask, as above. The screen takes that step in the handler that closes the list, and whenever a session appears, as after a reload.
- Only tested: each box changes the right answer, and what's typed and picked for the waiting question stays. Each way of closing the list reaches that handler, whose result is saved and drawn. The list works by touch and keyboard, and fits a phone.

**The plan stays as it was made.**
- Proved: the plan, the language, the speaker's name and the letters at hand change only when they're edited, and a refused edit changes nothing in them. A form leaves the plan only when its verb, person or tense is removed.
- Only tested: what each edit does.

**Every form in the downloaded tables can be read whole.**
- Proved: when a verb's tenses are shared out among tables, each goes in just one, in order.
- Only tested: each form is under its person and tense, and no word of up to 20 letters is broken, even at a hyphen. None overlaps or is cut off, and a wrapped form is indented. That's measured at the widths of a phone, a laptop and A4, for up to 30 tenses.

**No saved work is undone, and a notebook is erased only after a yes.**
- Proved: erasing always follows a yes in a dialog.
- Checked by the compiler: only site/src/library.stet uses the browser's storage.
- Only tested: that file changes a notebook only by the proved rules, and never writes a new one over an old one. Just one of up to three tabs has the notebooks, and no saved answer, refusal or mark is lost as they open, close, crash, reload and fail to save.

**It works without a network.**
- Only tested: after one visit, the built page opens in a new Chromium with its server gone, and takes an answer.

## How it behaves, and its limits

Where the section above doesn't call it proved, what follows is at most tested. The page has only been tried in Chromium, and never on a real phone, with a screen reader or on paper.

### The plan

- **Say where the verb usually is before the first session:** the last word, the first word, or the whole answer. Every notebook starts at the whole answer, which picks nothing. Left so with sentences, regular verbs are rechecked, and each answer has to be picked by hand, since a later change alters no saved answer.
- **What has been asked about stays in the plan,** and so does the form whose question is waiting. Its name can't be changed, even if it's misspelled.
- **A verb keeps its wordings** for a tense or a person that's removed, and uses them if that's added again in the same capitals. With "INCL" for "incl", or "Past" for "past", it doesn't, and nothing warns.
- **Some typing is dropped without asking:** a verb or a person that isn't added yet when you go to another part of the notebook, and a tense's unsaved templates at Escape.

### Sessions

- **A long list of verbs** is taken four at a time, and the last seven together.
- **The pattern** is found by analogy with the other verbs: *rimani* is to *rimanki* as *purini* is to *purinki*. A form is also in doubt if it looks unlike the rest of its own verb. This sees endings and prefixes, and not changes inside a stem, so it can miss an odd form or doubt a good one. It doubts many in a language with verb classes, and sees little in a lone verb.
- **A recheck uses another template** if its tense has one. When only rechecks are left, settled forms are asked again to make the gap, however many answers they have. A plan with fewer than four forms to ask gets no rechecks, and Sessions says so.
- ***Skip for today* lasts only for the session,** even if there's another that day. A note is saved with its answer, so skipping or declining a question drops it, after a warning.
- ***Never ask again* declines the form of the session's latest answer,** on the closing screen too. It asks first, naming the form and never its answer, and can't be undone. The answer is kept, and so is what's typed for the waiting question.
- ***Ask again later* does nothing on a typing slip,** and doesn't say so.
- **A letter's button writes at the cursor,** over any selection, in whichever of the answer and the note last had it. The cursor goes to the answer, even from the note, at each new question and after *Private*, a box beside "The previous answer", *Look back* or five more minutes.

### Answers and their forms

- **An answer's words** are what lies between its white space, less any of `. , ; ! ? ¿ ¡ " “ ”` at either end. Those marks alone make no word. Any other mark stays on its word, as apostrophes, hyphens and colons must, since they spell sounds. A click that's spelled `!` is lost from either end of a picked word, so pick nothing in such an answer, and its form keeps every mark.
- **Only whole words can be picked,** adjacent or not. So a verb can't be parted from a clitic that's written on to it, or picked out of `qayna,purirqani` or writing that has no spaces. In a session the words wrap under a field of one line. Tap or click one, or Tab to it and press Space. Enter saves from there too.
- **Answers can't be edited,** apart from their picks, which can be changed by opening a form under Tables. One can be marked as a typing slip, which keeps it in the record but out of the tables.
- **Two answers agree** if their forms differ only in outer spaces or in how an accent is encoded, and both are still shown. A verb that's capitalized because it opens a sentence differs from the same verb without its capital.
- **A right-to-left form has an outer hyphen, period or apostrophe at the wrong end,** under Tables and in the downloaded tables, so a suffix can look like a prefix. Opening its cell under Tables shows it the right way round.

### Looking back

- ***Look back* is beside "The previous answer",** on the closing screen too. It shows each answer with its verb, person and tense and its picks set off, and saves a change at once, for the questions still to come. Slips are listed, and so are answers whose form was declined afterward.
- **Private answers are listed too, with no mark,** and a speaker who can see the screen can read them.
- **A wrong pick can't be put right while its own recheck is on the screen.** Older answers fill the list until that question is answered or skipped.
- **The list is closed until it's opened,** after a reload too. *Done*, Escape or a click outside closes it, and on the closing screen the cursor then goes to the heading. The clock runs on meanwhile.
- **No question is put while it's open,** so a tick that's taken back costs none. But a change on the closing screen can make the next question one whose answer was just on the list.

### Private words

- **A mark covers a whole form or verb,** with its later answers, since a recheck would give the same words away. An exported table says "Withheld" for a private form, and no file names a private verb.
- **A question's Private box marks its form at once,** answered or not, and can be unticked while that question is on the screen. If a question comes up private, or the page is reloaded, the box is locked and says why, since the mark may cover an earlier answer. Lift it with *Keep private* just after answering, or under Tables.
- **The name's mark covers every name that the notebook has had,** before or after the tick. A former name can't be forgotten, so a stand-in such as "Consultant B" stays private too. If no name is known, or it has no letter or digit, Export warns that it can't be looked for until it's typed under Plan.
- **The search looks for** each word of a private name that has three letters or more, or the whole name if none has; a private verb's meaning and each of its wordings; and each private answer, both whole and as its form.
- **It matches whole words, in any capitals,** and a text of several words only where they all stand together. A name's word of three letters or more also matches the start of a longer word, so Rosa is found in "Rosaqa", and by chance in "rosary".
- **In the search alone, İ, I, ı and i are one letter, and the apostrophes ', ’ and ʼ are one mark.** An apostrophe also ends a word, so a private "ani" is found in "llamkʼani", and the name Tʼika in "ika". A private text that's only apostrophes is found in any text that has one.
- **What it misses is exported with no warning.** It misses:
  - a form, a verb or a short name before a suffix, as in "Li Naqa", and part of a short name, as in "Na laughed";
  - a name after a prefix, inside a word, in the middle of writing that has no spaces, or changed by its suffix, as in "Rosita" or "Rosáy";
  - a nickname or another spelling, which includes an apostrophe that's left out or typed as ʻ;
  - the words of a private form's note, and any single word of a private sentence but its form. So a verb that wasn't picked isn't looked for.
- **A note, a recorded question, or an answer with a pick reads "[withheld]" as a whole if it has a private word,** even by chance, and even if the answer is no more than its form. The form is still exported, and Export lists what was withheld. The browser keeps the text, so lifting the mark brings it back.
- **A private word in the plan, or in another answer's form, is exported,** and Export only points it out. An answer with no pick is all form. While the name is in such a place, or isn't known, Export doesn't list it as left out.

### The downloaded tables, list and CSV

- **A verb's tenses are split among as many tables as it takes to fit upright A4,** each with its verb, persons and tenses. On a narrow screen, a table scrolls sideways. Where a cell has several forms, each has a bullet. Printing the page itself gives only a pointer to these tables.
- **Widths are reckoned from the letters,** generously, since the file has no script. Wide margins, or letters far wider than an M, leave it to the browser to shrink the printout. A word that's much longer than 20 letters, or has more marks than letters, may be broken.
- **Under each verb's table** comes every answer that has a pick and is more than its form, apart from slips. Outer spaces don't make it more, and a period does.
- **The files can lack a recheck that's on the screen,** or have one more, when private answers were what showed the pattern. Nothing warns of that.
- **The CSV is safe for a spreadsheet, and so isn't exact.** It has each form under "form", and each whole answer under "sentence", the last column. A cell such as `=mi`, `-ni` or `'=mi` gets a `'` before it, and so can such a sign after a comma or a semicolon, as in `arí,'=mi`. A script has to take those off. The other files leave it as typed.

### The notebook file

- **It's an export too, so there's no backup of what's private.** The browser has the only copy of that, and of the former names. They go with its data, with the device, or when the notebook is erased, which erases everything in it.
- **It opens as a new notebook.** That has the same title as the original, unless the name is private, and nothing says which has the private answers. So take care which one you erase.
- **What was withheld doesn't come back.** A withheld sentence keeps its form, can't be picked again, and is still "[withheld]" in the new notebook's files. The new notebook knows no private or former name.
- **Refusals belong to one notebook.** Another, or one that's opened from an older file, doesn't know of them. A verb that was both declined and private isn't in the file, so it can be added and asked again, with no warning. Refusals and answers go by name, so a verb that's renamed by hand in a file loses both.
- **The file keeps the picks and where the verb usually is.** In it, "form" is the whole answer, and "picks" counts its words from 0. A file is refused if a pick names no word of its answer, is repeated or is out of order.
- **Older notebooks and files still open,** at the whole answer, with nothing picked and no former name. An older version of the page drops the picks and former names of a notebook that it changes or opens from a file.

### The browser

- **One tab at a time uses the notebooks.** Any other says so, and shows nothing else. Once the first is closed, reloaded, crashes or goes to another site, one waiting tab carries on from what was last saved. Changes that the first couldn't save go with it. After a move to another site the wait can be three minutes, unless the waiting tab is reloaded.
- **That takes the browser's locks,** which need https or localhost. Without them the page still opens, and warns to use just one tab. A tab that's running a version from before the locks isn't kept out.
- **The browser is asked to keep the notebooks for good,** once there is one. It's asked at most once each time that the page is loaded, and never during a session. Until it has agreed, the list of notebooks warns that they may be cleared. It may refuse without asking anyone, and a person can still clear its data. The tests fake its answers.
- **A network that answers for the site,** as a Wi-Fi login page can over plain http, is shown in place of the guide.
- **A very large notebook is slow.** With 10,000 answers, Tables takes about five seconds to open. Export takes under half a second, and downloading the tables a second or so.

## Working on it

It's written in Stet, whose pages are experimental. The rules are in site/src/rules/, and the screens are in site/src/views/.

    stet test           # runs the tests, some of which need Chromium
    stet test --scripts # also tries the built page: offline, in several tabs, and its downloaded tables
    stet prove          # proves the claims
    stet release        # writes the site to site/dist, which works in any folder of a web server

Export's speed is tested in site/src/rules/effort.tests, which counts steps and reads no clock. The search's work has to go by the notebook's size, however much of it is private.

Of Stet's parts, it uses the look, icons, dialog, toasts, tabs, uploads and extra/data_table. It leaves out combobox, since suggestions would show earlier answers and an answer's words are just a row of checkboxes, and shortcuts, since there's just one key to handle and Alt chords are how people type accents. It leaves out extra/sortable, since the page chooses the order of the questions. The downloaded tables are plain HTML, so that they need no script.
