// How a detail is drawn, wherever it appears.
import icons { Icon }
import ../../share/details { Detail }
import ../../share/testimony { TickKind }

pub view DetailIcon(detail: Detail) {
  <span class="detail-icon" aria-hidden="true">
    match detail {
      :white | :green | :blue | :orange => <span class="swatch swatch-{detail.name}"></span>
      :fragments => <Icon name={icons.split}/>
      :flash => <Icon name={icons.zap}/>
      :sparks => <Icon name={icons.sparkles}/>
      :trail => <Icon name={icons.haze}/>
      :boom => <Icon name={icons.volume_2}/>
      :rumble => <Icon name={icons.audio_waveform}/>
      :hiss => <Icon name={icons.ear}/>
      :whoosh => <Icon name={icons.wind}/>
      :shadows => <Icon name={icons.sun}/>
      :shaking => <Icon name={icons.vibrate}/>
      :smell => <Icon name={icons.flame}/>
      :animals => <Icon name={icons.paw_print}/>
    }
  </span>
}

pub view DetailTag(detail: Detail, kind: TickKind) {
  <span class="tag {kind.name}">
    <DetailIcon detail={detail}/>{detail.label}
  </span>
}

// A tile for one detail, around its checkbox or radio button.
pub view Choice(detail: Detail, children: view()) {
  <label class="choice">
    children()
    <span>
      <b><DetailIcon detail={detail}/>{detail.label}</b>
      <small>{detail.hint}</small>
    </span>
  </label>
}
