import server/scenarios
import ./shop { ask, typing, with_server }
import ./stocks { with_tools_and_curtains }

with scenarios

test "a q that no suggestion could give may have 200 bytes" {
  with_tools_and_curtains(() => {
    expect ask(typing("a".repeat(200))).status() == 200
    for typed in ["a".repeat(201), "drill ".repeat(34), "a".repeat(2201)] {
      expect ask(typing(typed)).body
        == `{"error":"bad_request","message":"q: it must be at most 200 bytes","field":"q"}`
    }
  })
}

test "a q that's too long even for a suggestion is named before another bad parameter" {
  with_server(() => {
    expect ask(typing("a".repeat(2200), "limit=0")).text_at("field") == "limit"
    expect ask(typing("a".repeat(2201), "limit=0")).text_at("field") == "q"
  })
}
