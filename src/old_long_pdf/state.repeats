!MЏbч§ЁзћшаЦ8VГфНМ
7lTЦ"ЋR».lmEi_