import ./sketches { sketch, standard }

expect reached(sketch(standard), "pay").keys() == ["pay", "pack", "canceled", "ship", "done"]
expect reached(sketch(standard), "pay", "pack").keys() == ["pay", "canceled"]
expect reached(sketch(standard), "pay", "pay").is_empty()
expect reached(sketch("a: on>b; b: back>a again>b"), "b").keys() == ["b", "a"]
