{"question":{"rules":{"wheel":240,"work":315,"daily":510,"shift":720,"full_break":40,"split":{"first":15,"second":25}},"day":{"driver":"Imani","clock_in":330,"spans":[{"activity":"loading","minutes":100},{"activity":"driving","minutes":50},{"activity":"loading","minutes":60},{"activity":"pause","minutes":20},{"activity":"driving","minutes":55},{"activity":"loading","minutes":40},{"activity":"pause","minutes":45},{"activity":"driving","minutes":50},{"activity":"pause","minutes":35}],"leg":{"to":"Fenwick","minutes":165}}},"reason":{"chosen":"short_pauses"},"attempt":{"number":4,"question":{"rules":{"wheel":240,"work":315,"daily":510,"shift":720,"full_break":40,"split":{"first":15,"second":25}},"day":{"driver":"Imani","clock_in":330,"spans":[{"activity":"loading","minutes":100},{"activity":"driving","minutes":50},{"activity":"loading","minutes":60},{"activity":"pause","minutes":20},{"activity":"driving","minutes":55},{"activity":"loading","minutes":40},{"activity":"pause","minutes":45},{"activity":"driving","minutes":50},{"activity":"pause","minutes":35}],"leg":{"to":"Fenwick","minutes":165}}},"mark":652,"is_entered":false},"is_answer_shown":false,"progress":{"records":[["short_pauses",{"results":[false,true,true],"run":{"length":0,"follows_slip":true}}],["wheel",{"results":[true,true],"run":{"length":0,"follows_slip":false}}],["split_breaks",{"results":[true],"run":{"length":1,"follows_slip":false}}]]},"log":[{"number":1,"question":{"rules":{"wheel":240,"work":315,"daily":510,"shift":720,"full_break":40,"split":{"first":15,"second":25}},"day":{"driver":"Marta","clock_in":360,"spans":[{"activity":"loading","minutes":30},{"activity":"driving","minutes":100},{"activity":"pause","minutes":45},{"activity":"driving","minutes":80},{"activity":"pause","minutes":35},{"activity":"driving","minutes":50},{"activity":"loading","minutes":20}],"leg":{"to":"Harlow","minutes":130}}},"mark":550,"is_entered":false},{"number":2,"question":{"rules":{"wheel":240,"work":315,"daily":510,"shift":720,"full_break":40,"split":{"first":15,"second":25}},"day":{"driver":"Greta","clock_in":240,"spans":[{"activity":"driving","minutes":60},{"activity":"pause","minutes":40},{"activity":"driving","minutes":70},{"activity":"pause","minutes":35},{"activity":"loading","minutes":30}],"leg":{"to":"Fenwick","minutes":120}}},"mark":405,"is_entered":false},{"number":3,"question":{"rules":{"wheel":240,"work":315,"daily":510,"shift":720,"full_break":40,"split":{"first":15,"second":25}},"day":{"driver":"Jonas","clock_in":360,"spans":[{"activity":"driving","minutes":140},{"activity":"loading","minutes":80},{"activity":"pause","minutes":20},{"activity":"driving","minutes":55},{"activity":"pause","minutes":30},{"activity":"driving","minutes":55},{"activity":"pause","minutes":35}],"leg":{"to":"Dunmere","minutes":175}}},"mark":600,"is_entered":false},{"number":4,"question":{"rules":{"wheel":240,"work":315,"daily":510,"shift":720,"full_break":40,"split":{"first":15,"second":25}},"day":{"driver":"Imani","clock_in":330,"spans":[{"activity":"loading","minutes":100},{"activity":"driving","minutes":50},{"activity":"loading","minutes":60},{"activity":"pause","minutes":20},{"activity":"driving","minutes":55},{"activity":"loading","minutes":40},{"activity":"pause","minutes":45},{"activity":"driving","minutes":50},{"activity":"pause","minutes":35}],"leg":{"to":"Fenwick","minutes":165}}},"mark":652,"is_entered":false}],"answered":4,"right":2,"longest_pause":35}