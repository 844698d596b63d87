// How a noise level is shown. Its name is also the class that gives its colors.
import icons { Icon }
import ../../share/reservation { Noise }

pub table noise_label(noise: Noise) -> Str {
  :quiet    => "Quiet"
  :ordinary => "Ordinary"
  :loud     => "Loud"
}

pub view NoiseIcon(noise: Noise) {
  match noise {
    :quiet => <Icon name={icons.feather}/>
    :ordinary => <Icon name={icons.message_circle}/>
    :loud => <Icon name={icons.volume_2}/>
  }
}

pub view NoiseBadge(noise: Noise) {
  <span class="badge toned {noise.name}"><NoiseIcon noise={noise}/>{noise_label(noise)}</span>
}
