import icons { Icon }
import ../rules/medals { Medal }

pub view MedalBadge(medal: Medal) {
  <span class="medal {medal.name}" role="img" aria-label="{medal.label} medal">
    <Icon name={icons.medal}/>
  </span>
}
