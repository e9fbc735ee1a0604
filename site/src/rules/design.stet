// Everything that a person decides, which is the unit of saving and of Undo.
import json { Json }
import ./event { Program, ZoneRule }
import ./layout { Layout }

pub data Design { layout: Layout, program: Program, zones: ZoneRule }
pub Design is Json
