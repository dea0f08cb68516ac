#!/bin/sh
# A release proves the package's guards again for the importer's own type of item. With an empty
# cache, that takes up to a minute for each type. Run it from the project's top.
. test/support/every_call.sh

release_every_call Text '"a", "b", "c", ""'
release_every_call 'Text?' 'none, "", "a", "b"'
release_every_call '(Int, Text)' '(1, "a"), (1, "b"), (2, "a"), (2, "b")'
release_every_call Place 'at(1, none), at(1, "top"), at(2, none), at(2, "top")' '
data Place { aisle: u16, shelf: Text? } where aisle > 0

fn at(aisle: u16, take shelf: Text?) -> Place { Place { aisle, shelf } }'
release_every_call Symptom ':hang, :signal(9), :signal(11), :in_module("gpu")' \
  'type Symptom = hang | signal(Int) | in_module(Text)'

release_every_call Tree ':leaf, :branch([]), :branch([:leaf]), :branch([:leaf, :leaf])' \
  'type Tree = leaf | branch(List<Tree>)'
release_every_call 'List<u8>' '[], [0], [0, 0], [1]'
release_every_call 'Frozen<Text>' 'Frozen.of("a"), Frozen.of("b"), Frozen.of("c"), Frozen.of("")'
