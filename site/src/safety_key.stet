import ./verdict { Safety }

pub view SafetyKey() {
  <p class="safety-key">
    for safety in Safety.all {
      <span><span class="swatch {safety.name}"></span>{safety.label}</span>
    }
  </p>
}
