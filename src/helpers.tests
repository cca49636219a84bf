import json
import ./layout { Layout, LayoutFile }

// The belts east and west merge onto main, from which a pusher can send bags to spur.
const demo_bytes: [u8] = embed "../demo/layout.json"

pub fn demo_json() -> Text { demo_bytes.utf8_lossy() }

pub fn layout_of(text: Str) -> Layout { Layout(json.decode_strict<LayoutFile>(text)) }

pub fn demo_layout() -> Layout {
  layout_of(demo_json()) catch _ { panic("the demo's layout is valid") }
}
