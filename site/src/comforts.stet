// The small pictures that stand for what's ashore.
import icons { Icon }
import ./coves { Comfort, Cove }

pub view ComfortIcon(comfort: Comfort) {
  match comfort {
    :inn => <Icon name={icons.beer}/>
    :shop => <Icon name={icons.shopping_basket}/>
    :showers => <Icon name={icons.shower_head}/>
    :beach => <Icon name={icons.umbrella}/>
    :walk => <Icon name={icons.footprints}/>
  }
}

pub view Ashore(cove: Cove) {
  <span class="ashore">
    for comfort in cove.comforts() {
      <span role="img" aria-label={comfort.label} data-tip="Has {comfort.phrase}">
        <ComfortIcon comfort={comfort}/>
      </span>
    }
  </span>
}

// A tip needs a pointer, so this says what each picture is.
pub view AshoreInWords(cove: Cove) {
  <span class="ashore in-words">
    for comfort in cove.comforts() {
      <span><ComfortIcon comfort={comfort}/>{comfort.label}</span>
    }
  </span>
}
