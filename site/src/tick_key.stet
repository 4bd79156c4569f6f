// How each kind of tick is drawn and named. The looks are in style.css, under the kinds' names.
import ../../share/testimony { TickKind }

// A patch of the kind's colour and pattern. A class can stretch it into a mark or a bar.
pub view Key(kind: TickKind, children: view() = view() {}, ...i) {
  <i class="key {kind.name}" ...>children()</i>
}

pub view LabelledKey(kind: TickKind) {
  <Key kind={kind}/>
  {label(kind)}
}

table label(kind: TickKind) -> Str {
  :independent => "Independent"
  :heard       => "Had heard about it"
  :later       => "Added later"
}
