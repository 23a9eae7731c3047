#!/usr/bin/env python3
"""Plants mistakes in a copy of the page, one at a time, and fails unless a test catches each.

Run it from the project's top. To plant only some, give it a word from their descriptions.
"""
import shutil
import subprocess
import sys
import tempfile
from collections import namedtuple
from pathlib import Path

# `tests` is the file of the test that has to fail, and `title` is a part of that test's title.
Mistake = namedtuple("Mistake", "description file right wrong tests title")

MISTAKES = [
    # These five once got past the tests.
    Mistake("a new interval isn't a step to undo", "controls.stet",
            "set_interval(value)}\n      on.finish={steps.commit()}", "set_interval(value)}",
            "controls", "the sliders set"),
    Mistake("stranded eggs earn a score", "playback.stet",
            "@now.tally().delivered", "12 - @now.tally().broken",
            "stage", "trapped between two beds"),
    Mistake("ropes aren't drawn", "picture/rigging.stet",
            "other > index", "other == index",
            "stage", "a rope hangs"),
    Mistake("a full nest has no lid", "picture/eggs.stet",
            'if delivery.is_full(index) { line(pen, lid, "#5f3b22", 14.0) }', "",
            "stage", "gets its lid"),
    Mistake("a planned landing is red only over 30 g", "picture/jolts.stet",
            "cracks(egg.limit)", "cracks(30)",
            "stage", "is red if"),

    Mistake("a planned landing is red at the limit", "picture/jolts.stet",
            "cracks(egg.limit)", "cracks(egg.limit - 1)",
            "limit", "survives the limit"),
    Mistake("the log marks a landing that's at the limit", "carton.stet",
            "playback.now.eggs[story.number - 1].state == :broken",
            "story.hardest >= playback.now.eggs[story.number - 1].limit",
            "limit", "survives the limit"),
    Mistake("the limit on show is never over 30 g", "stage.stet",
            "{workshop.level.canyon.limit} g", "{min(workshop.level.canyon.limit, 30)} g",
            "limit", "shows its own limit"),
    Mistake("a landing's label is 1 g short", "picture/jolts.stet",
            "{landing.jolt()} g", "{landing.jolt() - 1} g",
            "labels", "a planned landing"),
    Mistake("two landings' label gives the softer", "picture/jolts.stet",
            "-it.jolt()", "it.jolt()",
            "labels", "the egg that's followed"),
    Mistake("a crack's label gives the limit", "picture/cracks.stet",
            "jolt: it.jolt()", "jolt: egg.limit",
            "labels", "a crack's label"),
    Mistake("only the first crack has a label", "picture/cracks.stet",
            "gather_cracks(delivery).map(",
            "gather_cracks(delivery).filter(it => it == gather_cracks(delivery)[0]).map(",
            "limit", "tell one story"),
    Mistake("every nest shows the first one's count", "picture/eggs.stet",
            "count_in(index)", "count_in(0)",
            "labels", "its own count"),
    Mistake("a plan shows the nests as they'll end", "picture/scene.stet",
            "count_tags(plan.delivery)", "count_tags(plan.outcome)",
            "labels", "its own count"),
    Mistake("words are painted far from their labels", "picture/lettering.stet",
            "size * 0.36", "size * 3.6",
            "labels", "really are painted"),
    Mistake("the carton shows stranded eggs as flying", "carton.stet",
            ':queued or :stranded => "waiting"\n  :flying ', ':queued => "waiting"\n  :flying or :stranded',
            "limit", "tell one story"),
    Mistake("a label that has moved has no line", "picture/cracks.stet",
            ", about: circle", "",
            "labels", "a line joins"),
    Mistake("a save that's mended isn't written back", "saves.stet",
            "json.encode(@progress.value)", "json.pretty(saved)",
            "saves", "a score that"),
    Mistake("a control stays behind the picture", "uncovering.stet",
            "box.top < frame.bottom", "box.top < frame.top",
            "phone", "behind the picture"),
    Mistake("the chart's numbers get half the room", "timing.stet",
            "box.height / box.width", "box.height / box.width / 2.0",
            "timing", "shortest interval"),

    Mistake("an edit keeps the score", "rules/progress.stet",
            "design.canyon() != level.canyon", "design.canyon() != level.canyon and best > 0",
            "editor", "a new limit clears"),
    Mistake("a visit to another canyon forgets the edits", "steps.stet",
            "if left == @committed", "if left != @committed",
            "editor", "in one order"),
    Mistake("a link's checksum is ignored", "rules/link.stet",
            "sum == checksum(parcel, bytes[4..])", "sum == checksum(parcel, bytes[4..]) or bytes.size > 9",
            "rules/link", "any one character"),
    Mistake("the order of its nests makes another canyon", "rules/design.stet",
            "other.nests.sorted_by(it => (it.x, it.y))", "other.nests",
            "sharing", "in another browser"),
    Mistake("a click on the ground adds a corner", "shaping.stet",
            "<= slack", "<= slack / 100.0",
            "shaping", "only a click"),
    Mistake("a line's number goes where the lines are together", "picture/guides.stet",
            "spot.room > dot_width", "spot.room < dot_width",
            "guides", "in Thin Shells"),

    Mistake("the limit that's shown for a speckled egg is the next egg's", "stage.stet",
            "limit_for(number - 1)", "limit_for(number)",
            "speckles", "survives the limit"),
    Mistake("the log judges a speckled egg as a plain one", "carton.stet",
            "playback.now.eggs[story.number - 1].state == :broken",
            "story.hardest > playback.now.canyon.limit",
            "speckles", "survives the limit"),
    Mistake("a speckled egg's planned crack isn't red", "picture/jolts.stet",
            "cracks(egg.limit)", "cracks(outcome.canyon.limit)",
            "speckles", "survives the limit"),
    Mistake("a harmless landing's label hides a speckled egg's crack", "picture/jolts.stet",
            "(not cracks,", "(cracks,",
            "speckles", "isn't hidden"),
    Mistake("a speckled egg's crack isn't heard", "sounds.stet",
            "egg.limit", "delivery.canyon.limit",
            "sounds", "is heard"),
    Mistake("a speckled egg that cracks shares a plain one's line", "picture/guides.stet",
            "outcome.canyon.limit", "0",
            "guides", "a speckled egg that cracks"),
    Mistake("the wrong egg has the spots", "picture/eggs.stet",
            "= delivery.canyon.is_speckled(index)", "= delivery.canyon.is_speckled(index + 1)",
            "speckles", "has spots"),

    Mistake("an Undo that's refused loses its step", "steps.stet",
            "{ @history.redo(edit step) }", "{ _ = step }",
            "windows", "keeps its step"),
    Mistake("a drag of the box takes no notice of a newer rig", "saves.stet",
            "@progress.value.fault_in_edit(level, design)", "design.fault_with(level.start)",
            "windows", "typed or dragged"),
    Mistake("a finger moves a slider as it lands", "slider.stet",
            "=> pointers.set_phase(touch.slider, :resting(number))", "=> start_sliding(touch, number)",
            "slider", "changes nothing"),
    Mistake("a second finger saves a slider's drag", "pointers.stet",
            "is :nothing and not is_busy()", "is :nothing",
            "slider", "whatever else is touched"),
    Mistake("a finger that winds to the end earns no score", "playback.stet",
            "wound.score = score", "wound.score = none",
            "slider", "saved as one step"),
    Mistake("a drag in the picture scrolls a sideways phone", "stage.stet",
            "event.touches.size == 1", "event.touches.size == 2",
            "sideways", "still taps and drags"),
    Mistake("surfaces that are 1 cm apart wedge an egg", "rules/edge.stet",
            "units_per_cm / 10", "units_per_cm",
            "rules/stranding", "two steep surfaces"),
    Mistake("an egg jams between beds that all but meet", "rules/edge.stet",
            "units_per_cm / 10", "units_per_cm / 10_000",
            "rules/levels", "all but meet"),
]


def run_test(copy, mistake):
    command = ["stet", "test", f"site/src/{mistake.tests}.tests", "--only", mistake.title]
    return subprocess.run(command, cwd=copy, text=True, stdout=subprocess.PIPE, stderr=subprocess.STDOUT)


def problem_with(copy, mistake):
    """What went wrong, or None if the test passes without the mistake and fails with it."""
    file = copy / "site/src" / mistake.file
    source = file.read_text()
    if source.count(mistake.right) != 1:
        return "the code has changed, so there's no one place to plant it"

    before = run_test(copy, mistake)
    if before.returncode != 0:
        return f"its test fails without it\n{before.stdout}"

    file.write_text(source.replace(mistake.right, mistake.wrong))
    after = run_test(copy, mistake)
    file.write_text(source)

    # A mistake that doesn't compile hasn't been caught by a test.
    if any(": failed: " in line and mistake.title in line for line in after.stdout.splitlines()):
        return None
    return f"its test didn't fail\n{after.stdout}"


def main():
    chosen = [mistake for mistake in MISTAKES if " ".join(sys.argv[1:]) in mistake.description]
    caught = 0
    with tempfile.TemporaryDirectory() as folder:
        copy = Path(folder) / "project"
        shutil.copytree(".", copy, ignore=shutil.ignore_patterns(".git", "tmp", "dist*", "node_modules"))
        for mistake in chosen:
            problem = problem_with(copy, mistake)
            caught += problem is None
            print(f"{mistake.description}: {problem or 'caught'}", flush=True)

    print(f"{caught} of {len(chosen)} caught")
    return 0 if chosen and caught == len(chosen) else 1


sys.exit(main())
