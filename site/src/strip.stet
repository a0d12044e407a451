import icons { Drawing, Icon }

// A tinted line with an icon, and a button that takes it away. `kind` is its class, and any other
// attributes are the button's. Good news is green.
pub view Strip(kind: Literal, icon: Drawing, children: view(), is_good: Bool = false, ...button) {
  <div class="strip {kind}" class.good={is_good}>
    <Icon name={icon}/>
    <p>children()</p>
    <button class="ghost icon small" ...><Icon name={icons.x}/></button>
  </div>
}
