#!/usr/bin/env python3
"""Opens tournaments that older builds saved, and carries on with them."""
import pathlib
import zipfile

from room import Client, connect_director, serving

# What the build that saved it showed.
BEFORE_ABSENCES = """\
ROUND 2
PLAYER ada place=1 won=1 drawn=0 lost=0 spread=100
PLAYER efe place=2 won=1 drawn=0 lost=0 spread=50
PLAYER chidi place=3 won=1 drawn=0 lost=0 spread=40
PLAYER dayo place=4 won=0 drawn=0 lost=1 spread=-40
PLAYER bola place=5 won=0 drawn=0 lost=1 spread=-100
TABLE 1 1 ada bola disputed 450:350 bola=350:450
TABLE 1 2 chidi dayo ruled 420:380
BYE 1 efe
TABLE 2 1 dayo ada waiting -
TABLE 2 2 efe chidi waiting -
BYE 2 bola
""".splitlines()

# The build that saved it counted round 2's bye and absence, since both tables had once begun.
BEFORE_FINISHED_ROUNDS = """\
ROUND 2
PLAYER bola place=1 won=1 drawn=0 lost=0 spread=100
PLAYER efe place=2 won=1 drawn=0 lost=0 spread=50
PLAYER chidi place=3 won=1 drawn=0 lost=0 spread=40
PLAYER dayo place=4 won=0 drawn=0 lost=1 spread=-40
PLAYER femi place=5 won=0 drawn=0 lost=1 spread=-50
PLAYER ada place=6 won=0 drawn=0 lost=1 spread=-100
TABLE 1 1 ada bola ruled 350:450
TABLE 1 2 chidi dayo disputed 420:380 dayo=0:500
BYE 1 efe
ABSENT 1 femi
TABLE 2 1 dayo ada waiting -
TABLE 2 2 efe chidi playing -
BYE 2 bola
ABSENT 2 femi
""".splitlines()


def before_absences(director):
    assert director.ask_for_listing("START 2 efe chidi") == ["TABLE 2 2 efe chidi playing -"]
    assert director.ask_for_listing("UNSTART 2 efe chidi") == BEFORE_ABSENCES[-3:]


def before_finished_rounds(director):
    director.ask_for_listing("START 2 dayo ada")
    assert director.ask_for_listing("UNSTART 2 dayo ada") == [
        "TABLE 2 1 bola dayo waiting -",
        "TABLE 2 2 efe chidi playing -",
        "BYE 2 ada",
        "ABSENT 2 femi",
    ]
    assert "ABSENT 2 femi" not in director.ask_for_listing("BACK 2 femi")

    director.ask_for_token("TOKEN dayo")
    assert director.ask_for_listing("TABLES 1")[1] == "TABLE 1 2 chidi dayo agreed 420:380"


for folder, sheet, carry_on in [
    ("before-absences", BEFORE_ABSENCES, before_absences),
    ("before-finished-rounds", BEFORE_FINISHED_ROUNDS, before_finished_rounds),
]:
    zipfile.ZipFile(pathlib.Path(__file__).parent / f"saved/{folder}.zip").extractall(folder)
    with serving(folder):
        assert Client().watch() == sheet
        carry_on(connect_director())
        later = Client().watch()
    with serving(folder):
        assert Client().watch() == later
